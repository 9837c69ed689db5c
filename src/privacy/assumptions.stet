// What src/privacy.stet assumes: that two states differ only in what's hidden from a caller.
import ../access { Audience }
import ../address { plain_link }
import ../leads
import ../names { Name }
import ../pins { is_same_link }
import ../state { State }

// The same files may be read at the same addresses, leaving out the names that the caller could
// never see and didn't send `whole`, and the indexes give the same leads. That hidden files and
// names add no leads and crowd out none is only tested, since a proof doesn't know a walk's order.
pub spec fn look_the_same(a: State, b: State, clearance: Audience, whole: [Text]) -> Bool {
  has_same_files = every address: Text {
    identical(a.searched_at(clearance, address), b.searched_at(clearance, address))
      and if whole.has(address) {
        identical(a.seen_at(clearance, address), b.seen_at(clearance, address))
      }
  }

  has_same_leads = every link: Name {
    every others: List<Text> {
      if leads.all(a.addresses, a.corrections, clearance, link, others) returns of_a
          and leads.all(b.addresses, b.corrections, clearance, link, others) returns of_b {
        of_a == of_b
      }
    }
  }

  has_same_namesakes = every link: Name {
    if leads.withdrawn_namesakes(a.addresses, clearance, link) returns of_a
        and leads.withdrawn_namesakes(b.addresses, clearance, link) returns of_b {
      of_a == of_b
    }
  }

  has_same_files and has_same_leads and has_same_namesakes
}

// Each of these readings has the same pins to readable files in both states, however their slashes
// are spelled. Without its extra slashes, it's the address of the same readable file, or of none.
pub spec fn have_same_pins(a: State, b: State, clearance: Audience, readings: [Text]) -> Bool {
  every reading in readings {
    identical(a.seen_at(clearance, plain_link(reading)), b.seen_at(clearance, plain_link(reading)))
      and every spelling: Text {
        if is_same_link(spelling, reading) {
          identical(a.pinned_at(clearance, spelling), b.pinned_at(clearance, spelling))
            and (a.pinned_at(clearance, spelling) is none
              or a.pins.row(spelling) == b.pins.row(spelling))
        }
      }
  }
}
