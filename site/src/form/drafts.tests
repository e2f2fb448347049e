test "any entry but the pumper's name is worth asking about before it's discarded" {
  for field in Field.all {
    var draft = Draft {}
    draft.typed[field] = " "
    expect draft.is_blank()
    draft.typed[field] = "7"
    expect draft.is_blank() == (field == :pumper)
  }
}
