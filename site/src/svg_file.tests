// Reads a saved print back, and plays it as a viewer would. It shares no code with poster.stet.
import ./figure { Pose }
import ./geometry { xy }

pub data Element { tag: Text, attributes: Map<Text, Text>, text: Text, children: List<Element> }

// Panics unless the text is one element, with all its tags closed and nothing left to escape.
pub fn parse(file: Str) -> Element {
  if file.has('&') or not file.starts_with("<") { panic("the file isn't XML") }
  var open = List<Element>(), roots = List<Element>()
  for chunk in file[1..].split('<') {
    (tag, some(text)) = chunk.cut('>') else panic("a tag has no end")
    if not tag.starts_with("/") { open.push(start_tag(tag, text)) }
    if not tag.starts_with("/") and not tag.ends_with("/") { continue }

    closed = open.pop() else panic("a tag closes nothing")
    if tag.starts_with("/") and tag[1..] != closed.tag { panic("a tag closes the wrong one") }
    if open.is_empty() { roots.push(closed) } else { open[open.size - 1].children.push(closed) }
  }

  if roots.size != 1 or not open.is_empty() { panic("the file isn't one element") }
  roots[0]
}

fn start_tag(tag: Str, text: Str) -> Element {
  quoted = tag.replace("'", "\"")
  pieces = quoted.split('"').list()
  var attributes = Map<Text, Text>()
  for i in 1..pieces.size by 2 {
    name = pieces[i - 1].cut_last(' ').1?.strip_suffix("=") else panic("a value has no name")
    attributes[name] = pieces[i]
  }

  Element { tag: tag.cut(' ').0, attributes, text: text.trim(), children: [] }
}

pub fn Element.attribute(self, name: Str) -> Text {
  @attributes.get(name) else panic("<{@tag}> has no {name}")
}

pub fn Element.all(self, tag: Str) -> List<Element> { @children.filter(child => child.tag == tag) }

// Panics unless the text is just numbers, with spaces between them.
pub fn numbers(text: Str) -> List<F64> {
  text.words().list().map(word => word.to_float() else panic("{word} isn't a number"))
}

// An animation's values are spread evenly over its duration, and joined by straight lines.
data Animation { duration: Int, values: List<List<F64>> }

fn Animation.at(self, now: Int, index: Size) -> F64 {
  passed = now % @duration * (@values.size - 1)
  (from, to) = (@values[passed / @duration][index], @values[passed / @duration + 1][index])
  from + (to - from) * F64(passed % @duration) / F64(@duration)
}

fn animation(element: Element, kind: Str, additive: Str) -> Animation {
  expect ["attributeName", "type", "additive", "repeatCount"].map(name => element.attribute(name))
    == ["transform", kind, additive, "indefinite"]

  // Any other attribute, such as begin or calcMode, would make a viewer play it differently.
  expect element.attributes.size == 6
  Animation {
    duration: element.attribute("dur").strip_suffix("ms")?.to_int() else panic("not a duration"),
    values: element.attribute("values").split(';').list().map(numbers),
  }
}

// Where a group is at each of these times after the file was opened.
pub fn Element.poses(self, times: [Int]) -> List<Pose> {
  changes = @all("animateTransform")
  if changes.is_empty() {
    return List.filled(times.size, read_pose(@attribute("transform")))
  }

  expect changes.size == 3
  moved = animation(changes[0], "translate", "replace")
  turned = animation(changes[1], "rotate", "sum")
  scaled = animation(changes[2], "scale", "sum")
  times.map(now => Pose {
    at: xy(moved.at(now, 0), moved.at(now, 1)),
    angle: turned.at(now, 0),
    scale: scaled.at(now, 0),
  })
}

pub fn read_pose(transform: Str) -> Pose {
  bare = transform.replace("translate(", "").replace(") rotate(", " ").replace(") scale(", " ")
  [x, y, angle, scale] = numbers(bare.replace(")", "")) else panic("{transform} isn't a pose")
  Pose { at: xy(x, y), angle, scale }
}

// How far one pose is turned from another, the short way round.
pub fn turn_between(one: Pose, other: Pose) -> F64 {
  turns = (one.angle - other.angle) / 360.0
  (turns - turns.round()).abs() * 360.0
}

// Poses are written to two decimal places.
pub fn is_same_pose(one: Pose, other: Pose) -> Bool {
  one.at.distance(other.at) < 0.011
    and turn_between(one, other) < 0.011
    and (one.scale - other.scale).abs() < 0.011
}
