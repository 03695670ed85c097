// All that a split finds out before its first write. `plan` prints what's found here, and `split`
// carries it out, so the two agree.
import ./catalog { Catalog }
import ./handover { Request }
import ./header { Header }
import ./layout { BlockCount }
import ./padding
import ./plan { Plan }
import ./refusal { Refusal }
import ./volume { Volume }

// The command that's asking.
pub type Purpose = plan | split

// whole is the volume's catalog, with the request's marks.
pub data Approved { whole: Catalog, planned: Plan }

// A split's first step puts the marked tables in the spare slot. The plan is made for that layout,
// so that `resume` makes the same one.
pub fn once_recorded(head: Header) -> Header { Header { ..head, slot: head.spare_slot() } }

// Gives the first reason to refuse, in the order that NOTES.md lists them.
pub fn approve(
  source: Volume,
  request: Request,
  client_free: BlockCount,
  purpose: Purpose,
) -> Approved {
  claim never uses files except [files.read]

  // A path that's missing or contradicted, a held-back file that would go, or no files to give.
  whole = handover.mark(source.read_catalog(), request)

  // Stray bytes. A last block that can't be read stops `plan` here. For `split` it may be one that
  // has to move, which is a better thing to say, and only the plan can tell.
  padding_error = padding.check(source, whole)
  if purpose is :plan and padding_error is some(cause) { fail cause }

  // Halves that don't fit.
  planned = plan.make(once_recorded(source.header), whole, client_free)

  // An unreadable block that has to move, and then a last block that doesn't.
  if purpose is :split { refuse_unreadable(source, whole, planned) }
  if padding_error is some(cause) { fail cause }

  Approved { whole, planned }
}

// A split that has begun can't be abandoned, so such a block would lock up every file.
fn refuse_unreadable(source: Volume, whole: Catalog, planned: Plan) {
  var blocks = planned.moves.map(move => move.from)
  blocks.sort_by_int(block => Int(block))
  bad = source.first_unreadable(blocks) else return
  index = whole.files.find_where(file => file.blocks.has(u32(bad.block - source.start)))
  path = whole.path_of_file(u32(index else panic("only files' blocks move")))
  fail Refusal.unreadable(bad.block, path, bad.cause.unquoted())
}
