// Describes the answers of `lookup.resolve`, for the tests that need no server.
import ./lookup { Answer }
import ./samples { state_of }
import ./state { State }

// A choice that's withdrawn begins with !.
pub fn summary(answer: Answer) -> Text {
  match answer {
    :file(attachment) => "file {attachment.address}"
    :renamed(address) => "renamed {address}"
    :withdrawn(address, _) => "withdrawn {address}"
    :pinned(address) => "pinned {address}"
    :guessed(chosen) => "guessed {chosen.target.text}"
    :not_found(choices) => {
      "ask [{choices.map(it => if it.is_withdrawn { "!{it.target.text}" } else { it.target.text }).join(" ")}]"
    }
  }
}

pub fn public_answer(files: Str, link: Str) -> Text {
  summary(lookup.resolve(state_of(files), :public, link))
}

// Returns the id of the file that an answer redirects to, or reports as withdrawn.
pub fn destination(state: State, answer: Answer) -> Text? {
  match answer {
    :renamed(address) | :pinned(address) => state.addresses.get(address)?.attachment_id
    :withdrawn(address, _) => state.addresses.get(address)?.attachment_id
    :guessed(chosen) => chosen.attachment_id
    :file(_) | :not_found(_) => none
  }
}
