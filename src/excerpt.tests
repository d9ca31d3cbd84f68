import ./samples { edit_from }

type Step = extend(List<Int>) | drop_first(u8)

test "an excerpt reads as a plain list would, and its copies never change" (steps: List<Step>) {
  var excerpt = Excerpt(), model = List<Edit>(), earlier = List<(Excerpt, List<Edit>)>()
  for step in steps {
    match step {
      :extend(ids) => {
        edits = ids.map(id => edit_from(0, id))
        excerpt.extend(edits)
        model.extend(edits)
      }
      :drop_first(count) => {
        from = Int(count) % (model.size + 1)
        excerpt = excerpt.share_from(from)
        model.remove_range(0, from)
      }
    }

    earlier.push((excerpt, model))
  }

  for (kept, edits) in earlier {
    expect kept.size == edits.size
    for from in 0..=edits.size { expect kept.list_from(from) == edits[from..] }
  }
}

test "an excerpt of very many pieces can be read and dropped" {
  var excerpt = Excerpt()
  for id in 0..200_000 { excerpt.extend([edit_from(0, id)]) }
  expect excerpt.list_from(0) == List.filled_by(200_000, id => edit_from(0, id))
}
