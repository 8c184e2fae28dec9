// A is linked to B and to C.
fn fork() -> Mesh {
  var mesh = Mesh.new()
  for name in ["A", "B", "C"] { mesh.add_switch(name) }
  mesh.add_link("A", "B", 1)
  mesh.add_link("C", "A", 2)
  mesh
}

fn Mesh.describe_routes(self, from: Str, to: Str) -> Text {
  @routes(@find_switch(from), @find_switch(to))
    .map(route => "{@switch_name(route.next)} over {@link_name(route.link)}")
    .join(", ")
}

test "routes keep their order, and use a link from either end" {
  var mesh = fork()
  mesh.add_routes("A", "B", ["C", "B"])
  expect mesh.describe_routes("A", "B") == "C over C-A, B over A-B"
  expect mesh.describe_routes("B", "A") == ""
}

test "a switch is listed once" {
  var mesh = fork()
  expect mesh.add_switch("B") fails :repeated_switch("B")
}

test "a link joins two listed switches that have no other" {
  var mesh = fork()
  expect mesh.add_link("A", "Z", 1) fails :unknown_switch("Z")
  expect mesh.add_link("A", "A", 1) fails :link_to_itself("A")
  expect mesh.add_link("A", "B", 1) fails :repeated_link("A", "B")
  expect mesh.add_link("B", "A", 1) fails :repeated_link("B", "A")
  expect mesh.links.size() == 2
}

test "routes go to another switch, through different neighbors, and are listed once" {
  var mesh = fork()
  expect mesh.add_routes("A", "A", ["B"]) fails :route_to_itself("A")
  expect mesh.add_routes("B", "C", ["A", "C"]) fails :no_link("B", "C")
  expect mesh.add_routes("B", "C", ["Z"]) fails :unknown_switch("Z")
  expect mesh.add_routes("B", "C", ["A", "A"]) fails :repeated_choice("A")
  mesh.add_routes("B", "C", ["A"])
  expect mesh.add_routes("B", "C", ["A"]) fails :repeated_routes("B", "C")
}

// Every name of up to four characters, each of which is either the mark or a letter.
fn names_with(mark: Char) -> List<Text> {
  var names: List<Text> = [""]
  for _ in 0..4 {
    names = [""] + names.map(name => "{name}é") + names.map(name => "{name}{mark}")
  }

  names.filter(name => not name.is_empty())
}

test "different links have different names, whatever their switches are called" {
  names = names_with(Char(u8(each(0x21..=0x7e))))
  var mesh = Mesh.new()
  for at, name in names {
    mesh.add_switch(name)
    for earlier in names[..at] { mesh.add_link(earlier, name, 1) }
  }

  expect Set.of(mesh.links.ids().map(link => mesh.link_name(link))).size == 30 * 29 / 2
}
