import ./samples { edit_from }

type SmallId = Int where 0 <= it <= 4
type Step = push(SmallId) | replace_from(u8, List<SmallId>) | share_from(u8)

fn numbered(id: Int) -> Edit { Edit { id, region: 0, previous: none, change: :price(id) } }

test "a log finds the same edits as a search of a plain list" (steps: List<Step>) {
  var log = Log(), model = List<Edit>()
  for step in steps {
    match step {
      :push(id) => {
        log.push(numbered(id))
        model.push(numbered(id))
      }
      :replace_from(at, ids) => {
        kept = Int(at) % (model.size + 1)
        edits = ids.map(id => numbered(id))
        log.replace_from(kept, edits)
        model = model[..kept] + edits
      }
      :share_from(at) => {
        from = Int(at) % (model.size + 1)
        expect log.share_from(from).list_from(0) == model[from..]
      }
    }

    expect log.edits == model
    for id in 0..=4 {
      expect log.find(id) == model.find_where(entry => entry.id == id)
    }
  }
}

test "a shared end of the log is never one from before the log changed" {
  var log = Log()
  log.push(edit_from(0, 1))
  expect log.share_from(0).list_from(0) == [edit_from(0, 1)]
  log.push(edit_from(0, 2))
  expect log.share_from(0).list_from(0) == log.edits
    and log.share_from(1).list_from(0) == [edit_from(0, 2)]
  log.replace_from(1, [])
  expect log.share_from(1).size == 0
}
