type SmallId = Int where 0 <= it <= 4
type Step = push(SmallId) | replace_from(u8, List<SmallId>)

fn numbered(id: Int) -> Edit { Edit { id, region: 0, previous: none, change: :price(id) } }

test "a log finds the same edits as a search of a plain list" (steps: List<Step>) {
  var log = Log(), model = List<Edit>()
  for step in steps {
    match step {
      :push(id) => {
        log.push(numbered(id))
        model.push(numbered(id))
      }
      :replace_from(at, ids) => {
        kept = Int(at) % (model.size + 1)
        edits = ids.map(id => numbered(id))
        log.replace_from(kept, edits)
        model = model[..kept] + edits
      }
    }

    expect log.edits == model
    for id in 0..=4 {
      expect log.find(id) == model.find_where(entry => entry.id == id)
    }
  }
}
