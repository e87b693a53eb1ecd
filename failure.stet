// Remembers why a try gave no message, so that an inbox knows when another is worth making.
//
// Running a format after every packet would slice and search its earlier fields each time. But a
// format is a stored function, whose answer depends only on its reads, and between tries the chain
// only grows. So it would fail the same way until an incomplete read gets what it was waiting for.

import ./chunkchain { Chain }
import ./reader { Bookmark, ReadError }
import ./shortfall { Shortfall }

// What could change a format's answer.
pub type Outlook =
  // Nothing that arrives could.
  | final
  // The end of any of these shortfalls could, and there's one for each read that was incomplete. If
  // they're all from one item of a list, the bookmark can carry on with that list.
  | open(List<Shortfall>, Box<Bookmark>?)

// Notes another incomplete read. Any bookmark goes, since its list is no longer all that's awaited.
pub fn Outlook.add(edit self, take added: Shortfall) {
  match edit self {
    :final => self = :open([added], none)
    :open(shortfalls, bookmark) => {
      shortfalls.push(added)
      bookmark = none
    }
  }
}

// Takes over an item's shortfalls, but not its bookmark. Only the outermost list is carried on
// with.
pub inline fn Outlook.add_all(edit self, take item: Outlook) {
  :open(added, _) = take item else return
  match edit self {
    :final => self = :open(added, none)
    :open(shortfalls, bookmark) => {
      shortfalls.append(added)
      bookmark = none
    }
  }
}

pub fn Outlook.has_bookmark(self) -> Bool { self is :open(_, some(_)) }

pub fn Outlook.drop_bookmark(edit self) {
  if edit self is :open(_, bookmark) { bookmark = none }
}

// It has a bookmark only if the format passed on that list's error. The format is taken to do so
// for each later item too, so it isn't run again until the list is whole or refused.
pub data Failure { error: ReadError, outlook: Outlook }

// Looks at the bytes that have been appended since the last call, and returns whether the format
// would still fail. In a list, the error moves on to the item that's now incomplete. Once this has
// returned false, it isn't to be called again.
pub inline fn Failure.stands(edit self, chain: Chain) -> Bool {
  :open(shortfalls, bookmark) = edit @outlook else return true
  if shortfall.all_remain(edit shortfalls, chain) { return true }
  self = bookmark?.next_failure(chain) else return false
  true
}
