// The fields in which null means the same as leaving them out. Each then adds no id, or keeps what
// was agreed before.
const may_be_null: List<Text> = [
  "reject id",
  "scrap id",
  "replace id",
  "replace rated_life",
  "redesign base_price",
]

test "an empty cell is refused by its field, unless it's one that may be null" (event: Event) {
  record = json.parse(json.encode(event))
  kind = record.at("type").text()
  for member in record.root().entries() {
    var blanked = record.tree(), left_out = record.tree()
    _ = blanked.put(member.name, :null)
    _ = left_out.remove(member.name)
    if may_be_null.has("{kind} {member.name}") {
      expect json.decode_strict<Event>(blanked.json()) == json.decode_strict<Event>(left_out.json())
    } else {
      expect problem_with(blanked.json()).starts_with("\"{member.name}\": ")
    }
  }
}

fn problem_with(line: Str) -> Text {
  var journal = Journal.new()
  journal.add_line(line) catch bad { return bad.problem }
  ""
}
