// Fits a build log of fifty thousand lines into a notification of 600 bytes, and then one whose
// error is too long for a notification of 400.

import trim { Item, trim }

const notification_bytes = 600
const cut_ending = "…\n"

// A line that's cut to less than this, with its ending, says too little.
const least_line_bytes = 60

// This much of a long line is enough, and the lines around it are then more use than the rest.
const ample_line_bytes = 100

fn marker(count: Size) -> Text { "[{count.with_noun("line", "lines")} omitted]\n" }

// `first_bytes` stops before a character that doesn't fit, so this may take a little less than
// `size`.
fn cut_short(line: Str, size: Size) -> Text {
  "{line.first_bytes(size - cut_ending.size)}{cut_ending}"
}

// The last line has to stay, errors matter more than warnings, and a line makes no sense without
// the heading of its step.
fn describe(lines: [Text]) -> List<Item> {
  var items = List<Item>(), heading: List<Int> = []
  for at, line in lines {
    if line.starts_with("==") { heading = [at] }
    items.push(Item {
      size: line.size + 1,  // The 1 is for its newline.
      least_size: least_line_bytes,
      ample_size: ample_line_bytes,
      priority: if line.starts_with("error") {
        2
      } else if line.starts_with("warning") {
        1
      } else {
        0
      },
      is_required: at == lines.size - 1,
      companions: heading,
    })
  }

  items
}

fn shorten(lines: [Text], budget: Int) -> Text {
  var text = ""
  for piece in trim(describe(lines), budget, count => marker(count).size) {
    match piece {
      :kept(span) => for line in lines[span.start..span.end] { text.add("{line}\n") }
      :cut(cut) => text.add(cut_short(lines[cut.at], cut.size))
      :omitted(span) => text.add(marker(span.count()))
    }
  }

  text
}

fn sample_log() -> List<Text> {
  var lines = List.filled_by(50_000, at => {
    if at < 2_000 {
      "fetched package {at}"
    } else if at < 30_000 {
      "compiled unit_{at}.c"
    } else {
      "test {at} passed"
    }
  })

  lines[0] = "== Fetch =="
  lines[2_000] = "== Compile =="
  lines[17_204] = "warning: unused variable 'rate'"
  lines[30_000] = "== Test =="
  lines[41_876] = "running refund_rounds_down"
  lines[41_877] = "error: expected 1999, got 2000"
  lines[41_878] = "  at billing/refund.c:88"
  lines[49_999] = "Build failed: 1 test of 19,996"
  lines
}

fn linker_log() -> List<Text> {
  var lines = List.filled_by(50_000, at => "compiled unit_{at}.c")
  symbols = List.filled_by(80, number => "‘größe_{number}’").join(", ")
  lines[0] = "== Compile =="
  lines[49_990] = "== Link =="
  lines[49_991] = "error: undefined symbols: {symbols}"
  lines[49_999] = "Build failed"
  lines
}

fn main() {
  Console.print(shorten(sample_log(), notification_bytes))
  Console.print(shorten(linker_log(), 400).trim_end())
}
