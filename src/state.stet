// The stored data, and the rules that every change to it has to pass.
import error
import server/attachments
import server/saved_state { Tx }
import server/store
import ./access { Audience, may_read }
import ./address { Address }
import ./corrections { Corrections }
import ./dismissals { Dismissals }
import ./listings { Listing, Listings, Shelf }
import ./misses { Misses }
import ./pins { Pins }

const max_addresses_per_file = 1_000
const max_corrections = 1_000
const max_pins = 10_000
const max_dismissals = 10_000

pub type MediaType = Text where it.size <= 255

pub type Reason = Text where it.size <= 1_000

pub data Withdrawal { reason: Reason, at: Moment }

pub data Attachment {
  address: Address,
  audience: Audience,
  media_type: MediaType,
  content: attachments.File,
  withdrawal: Withdrawal? = none,
}

// An address is searched for those who may read its file now, and could while it was current.
fn Attachment.shelf(self, widest_audience: Audience) -> Shelf {
  Shelf {
    audience: access.narrower(@audience, widest_audience),
    is_withdrawn: @withdrawal is not none,
  }
}

pub type State {
  pub readonly attachments: store.Table<Text, Attachment> = store.Table(),
  pub readonly addresses: Listings = store.Table(),
  pub corrections: Corrections = store.Table(),
  pub misses: Misses = Misses(),
  pub pins: Pins = store.Table(),
  pub dismissals: Dismissals = store.Table(),
}

pub State is store.Tables

pub fn State.new() -> State { State {} }

// Each listing is on the right shelf, and each file's address leads to it and is known to all of
// its audience. A new server starts out so, and `rules` has every change prove it again.
pub spec fn State.is_consistent(self) -> Bool {
  has_true_listings = every address: Text {
    if @addresses.row(address) is some(listing) {
      @attachments.row(listing.attachment_id) is some(file)
        and listing.shelf == file.shelf(listing.widest_audience)
    }
  }

  has_listed_files = every id: Text {
    if @attachments.row(id) is some(file) {
      @addresses.row(file.address) is some(listing)
        and listing.attachment_id == id
        and may_read(file.audience, listing.widest_audience)
    }
  }

  has_true_listings and has_listed_files
}

pub proof fn new_state_is_consistent() { claim State {}.is_consistent() }

pub const database = saved_state.Database<State>.new()

pub spec fn State.id_at(self, address: Str) -> Text? { @addresses.row(address)?.attachment_id }

pub spec fn State.file_at(self, address: Str) -> Attachment? {
  @attachments.row(try @id_at(address))
}

// All that this clearance may know of an address.
pub spec fn State.seen_at(self, clearance: Audience, address: Str) -> (Text, Attachment)? {
  (id, file) = (try @id_at(address), try @file_at(address))
  if may_read(clearance, file.audience) { (id, file) } else { none }
}

// This clearance could read the address's file at some time while that was its current address.
pub spec fn State.could_see(self, clearance: Audience, address: Str) -> Bool {
  @addresses.row(address) is some(listing) and may_read(clearance, listing.widest_audience)
}

// All that this clearance may learn of an address without sending the whole of it.
pub spec fn State.searched_at(self, clearance: Audience, address: Str) -> (Text, Attachment)? {
  if @could_see(clearance, address) { @seen_at(clearance, address) } else { none }
}

// All that this clearance may know of the pin that's stored with just this spelling.
pub spec fn State.pinned_at(self, clearance: Audience, link: Str) -> (Text, Attachment)? {
  id = (try @pins.row(link)).attachment_id
  file = try @attachments.row(id)
  if may_read(clearance, file.audience) { (id, file) } else { none }
}

// Returns the attachment that has or had this address, with its id, if this clearance may read it.
pub fn State.readable_at(self, clearance: Audience, address: Str) -> (Text, Attachment)? {
  claim identical(result, @seen_at(clearance, address))

  id = (try @addresses.get(address)).attachment_id
  attachment = @attachments.get(id) else panic("attachments are never removed")
  if may_read(clearance, attachment.audience) { (id, attachment) } else { none }
}

// Returns the attachment of the pin with this spelling, and its id, if this clearance may read it.
pub fn State.readable_pin(self, clearance: Audience, link: Str) -> (Text, Attachment)? {
  claim identical(result, @pinned_at(clearance, link))

  id = (try @pins.get(link)).attachment_id
  attachment = @attachments.get(id) else panic("attachments are never removed")
  if may_read(clearance, attachment.audience) { (id, attachment) } else { none }
}

pub fn State.is_known_to(self, clearance: Audience, address: Str) -> Bool {
  claim result == @could_see(clearance, address)

  @addresses.get(address) is some(listing) and may_read(clearance, listing.widest_audience)
}

// Returns the attachment's address and all of its former ones.
pub fn State.addresses_of(self, id: Str) -> List<Text> {
  claim every address: Text {
    result.has(address) == (@addresses.row(address)?.attachment_id == some(id))
  }

  @addresses.all_with_key(it => it.attachment, id).keys()
}

// Adds or updates an attachment. Fails with 409 if its address is another one's.
pub fn State.save(edit self, id: Str, take attachment: Attachment) {
  @check_address(id, attachment.address)
  earlier = @addresses.get(attachment.address)?.widest_audience else attachment.audience
  widest_audience = access.wider(earlier, attachment.audience)
  shelf = attachment.shelf(widest_audience)
  @addresses.put(attachment.address, Listing { attachment_id: id, shelf, widest_audience })

  spec stale = @addresses
  addresses = @addresses_of(id)
  for done, address in addresses {
    invariant every other: Text {
      @addresses.row(other)
        == if addresses[..done].has(other) and stale.row(other) is some(it) {
          Listing { ..it, shelf: attachment.shelf(it.widest_audience) }
        } else {
          stale.row(other)
        }
    }

    _ = @addresses.update(address, it => { it.shelf = attachment.shelf(it.widest_audience) })
  }

  @attachments.put(id, attachment)
}

// `id` is none for an attachment that doesn't exist yet.
pub fn State.check_address(self, id: Str?, address: Str) {
  if @addresses.get(address) is some(listing) and some(listing.attachment_id[..]) != id {
    fail error.conflict("that address belongs to another file", code: "address_taken")
  }
}

fn State.is_shelved(self, address: Str) -> Bool {
  listing = @addresses.get(address) else return false
  file = @attachments.get(listing.attachment_id) else return false
  listing.shelf == file.shelf(listing.widest_audience)
    and (address != file.address or may_read(file.audience, listing.widest_audience))
}

pub State is saved_state.Stored {
  keeps_members = true
  keeps_files = true

  fn rules(before: State, after: State, edit tx: Tx) {
    // A new table won't compile until it's listed here.
    State {
      attachments: files,
      addresses,
      corrections: prefixes,
      misses: _,
      pins: pinned,
      dismissals: dismissed,
    } = after

    by_writer = files.all_changes(before.attachments, (_, _, _) => tx.role >= access.writer_level)
      and addresses.all_changes(before.addresses, (_, _, _) => tx.role >= access.writer_level)
    tx.guard_rule("only a writer changes a file", by_writer)

    is_kept = addresses.all_changes(before.addresses, (_, earlier, later) => {
      earlier is none or earlier?.attachment_id == later?.attachment_id
    })

    kept_addresses = tx.keeps_rule("an address leads to the same file forever", is_kept)
    proved require kept_addresses

    is_listed = files.all_changes(before.attachments, (id, _, later) => {
      later is some(file) and addresses.get(file.address)?.attachment_id == some(id)
    })

    kept_files = tx.keeps_rule("a file is never removed, and its address leads to it", is_listed)
    proved require kept_files

    // A copy can go stale by a change to either table.
    new_copies_agree = addresses.all_changes(before.addresses, (it, _, _) => after.is_shelved(it))
    old_copies_agree = files.all_changes(before.attachments, (id, _, _) => {
      after.addresses_of(id).all(address => after.is_shelved(address))
    })

    copies_agree = new_copies_agree and old_copies_agree
    kept_shelves = tx.keeps_rule("a listing is on the shelf that its file calls for", copies_agree)
    proved require kept_shelves

    // An address starts with its file's audience, and only gains a wider one while it's current.
    is_witnessed = addresses.all_changes(before.addresses, (address, earlier, later) => {
      listing = later else return false
      file = files.get(listing.attachment_id) else return false
      listing.widest_audience == match earlier?.widest_audience {
        none => file.audience
        some(widest) if address == file.address => access.wider(widest, file.audience)
        some(widest) => widest
      }
    })

    kept_history = tx.keeps_rule("an address is known to those who could read it", is_witnessed)
    proved require kept_history

    within_quota = addresses.all_new_values(
      before.addresses,
      it => it.attachment_id,
      id => {
        addresses.count_by(it => it.attachment, id) <= max_addresses_per_file
      },
    )

    tx.guard_rule(
      "a file has at most 1,000 addresses",
      within_quota,
      message: "That file has been renamed too often.",
    )

    by_editor =
      prefixes.all_changes(before.corrections, (_, _, _) => tx.role >= access.editor_level)
    tx.guard_rule("only an editor changes a correction", by_editor)
    tx.guard_rule(
      "there are at most 1,000 corrections",
      prefixes.size() <= max_corrections,
      message: "There are too many corrections.",
    )

    pinned_by_editor = pinned.all_changes(before.pins, (_, _, _) => tx.role >= access.editor_level)
    tx.guard_rule("only an editor changes a pin", pinned_by_editor)
    tx.guard_rule(
      "there are at most 10,000 pins",
      pinned.size() <= max_pins,
      message: "There are too many pins.",
    )

    has_files = pinned.all_new_values(before.pins, it => it.attachment_id, id => files.has(id))
    kept_pins = tx.keeps_rule("a pin leads to a file", has_files)
    proved require kept_pins

    dismissed_by_editor =
      dismissed.all_changes(before.dismissals, (_, _, _) => tx.role >= access.editor_level)
    tx.guard_rule("only an editor changes a dismissal", dismissed_by_editor)
    tx.guard_rule(
      "there are at most 10,000 dismissals",
      dismissed.size() <= max_dismissals,
      message: "There are too many dismissals.",
    )

    if not tx.skips_proof {
      proved require if before.is_consistent() { after.is_consistent() }
    }
  }
}
