// Words a mistake in a file as staff know its parts: strips and openings by their numbers from 1,
// and machines, surfaces and levels of detail by their names.
import json

// One step down into a JSON value. The first item of a list is number 1.
type Step = member(Text) | item(Int)

// Says where the mistake that `error` found in `source` is, and what's wrong there.
pub fn describe(error: json.Error, source: [u8]) -> Text {
  // The error's cause can't tell this, since the reader may have stopped before a syntax error.
  is_json = json.find_read_error<json.RawJson>(source) is none
  if not is_json { return "{error}" }

  var steps = steps_to(error.offset else return "{error}", source)

  // The offset of a missing field is that of the object that lacks it.
  if missing_field(error) is some(field) { steps.push(:member(field)) }

  (owner, inside) = owner_of(steps) else return "{error}"
  field = inside.filter_map(label).join(", ")
  var place = if field.is_empty() { owner } else { "{owner}: {field}" }

  // The error only gives out its line as the end of this path, which has no name from the file.
  if error.logged_path().cut_text(", line ").1 is some(line) { place.add(", line {line}") }
  "{place}: {error.reason}"
}

// A missing field isn't in the file, so only the error's path has its name. That's safe to take,
// unlike the steps before it: it's one of our own types' fields, so it's short and has no dot, and
// the path keeps its last step even when it cuts an earlier name short.
fn missing_field(error: json.Error) -> Str? {
  if error.cause is :missing { error.path.cut_last('.').1 } else { none }
}

// Names the part of the file that the steps lead into, and returns the steps that are left.
fn owner_of(steps: [Step]) -> (Text, [Step])? {
  match steps {
    [:member("strips"), :item(strip), :member("openings"), :item(opening), ..] =>
      ("strip {strip}, opening {opening}", steps[4..])
    [:member("strips"), :item(strip), ..] => ("strip {strip}", steps[2..])
    [:member("equipment"), :member(name), ..] => ("machine \"{name}\"", steps[2..])
    [:member("surfaces"), :member(name), ..] => ("surface \"{name}\"", steps[2..])
    [:member("details"), :member(name), ..] => ("level of detail \"{name}\"", steps[2..])
    else => none
  }
}

// An unknown field's name could pass for a place, as "strip 3" would. So a name that isn't one word
// is left out, and the reason says where it is.
fn label(step: Step) -> Text? {
  match step {
    :member(name) if name.bytes.all(byte => byte.is_letter() or byte == '_') => "\"{name}\""
    :member(_) => none
    :item(number) => "item {number}"
  }
}

// Returns the steps from the top of valid JSON down to the value at an offset. An error's own path
// won't do, since it cuts long names short and can't tell a dot or a bracket in one from a step.
fn steps_to(offset: Size, source: [u8]) -> List<Step> {
  // There's one for each list or object that's open. It's none until a member's name has been read.
  var open = List<Step?>(), at = 0
  while at < offset {
    end = if source[at] == '"' { end_of_string(at, source) } else { at + 1 }
    match source[at] {
      '[' => open.push(:item(1))
      '{' => open.push(none)
      ']' | '}' => _ = open.pop()
      ',' => {
        edit step = open[open.size - 1]
        step = if step is some(:item(number)) { :item(number + 1) } else { none }
      }
      '"' if open.last() is some(none) => {
        name = json.unquote(source[at..end].utf8_lossy()) else panic("the JSON is valid")
        open[open.size - 1] = :member(name)
      }
      else => {}
    }

    at = end
  }

  open.filter_map(step => step)
}

// Returns the offset just past the closing quote.
fn end_of_string(start: Int, source: [u8]) -> Int {
  var at = start + 1
  while source[at] != '"' {
    at += if source[at] == '\\' { 2 } else { 1 }
  }

  at + 1
}
