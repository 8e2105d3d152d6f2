// Converts a printed sheet to pounds as a planner would by hand. It calls none of the program's
// code, and sees only the text, so no name on the sheet may contain "kg".
import unicode { Align }
import ./audit { cells_of, number }

pub fn in_pounds(sheet: Str) -> Text {
  sheet.split_text("\n\n")
    .map(section => {
      lines = section.lines()
      is_table = lines[0].contains("  ")
      if is_table { return table_in_pounds(lines) }
      lines.map(line => "{line_in_pounds(line)}\n").join("")
    })
    .join("\n")
}

fn table_in_pounds(lines: [Str]) -> Text {
  titles = cells_of(lines[0])
  var rows: List<List<Text>> = [titles.map(title => title.replace("kg", "lb"))]
  for line in lines[1..] {
    var cells = cells_of(line)
    for i, title in titles {
      if title.ends_with(" kg") {
        cells[i] = figure_in_pounds(cells[i], if title == "Margin kg" { :down } else { :nearest })
      } else if title == "Why" {
        cells[i] = line_in_pounds(cells[i])
      }
    }

    rows.push(cells)
  }

  unicode.format_table(rows, titles.map(title => {
    if title.ends_with(" kg") or title.ends_with(" mm") { Align.right } else { Align.left }
  }))
}

fn line_in_pounds(line: Str) -> Text {
  rounding: Rounding = if line.starts_with("At its center of gravity") {
    :down
  } else if line.contains(" down to ") {
    :up
  } else {
    :nearest
  }

  var words = line.split(' ').map(word => "{word}")
  for i in 1..words.size {
    if words[i].starts_with("kg") {
      words[i - 1] = figure_in_pounds(words[i - 1], rounding)
      words[i] = words[i].replace("kg", "lb")
    }
  }

  words.join(" ")
}

type Rounding = nearest | down | up

// A float is exact enough for the weights of any drawn flight.
fn figure_in_pounds(kg: Str, rounding: Rounding) -> Text {
  lb = F64(number(kg)) / 0.45359237
  rounded = match rounding {
    :nearest => lb.round()
    :down => lb.floor()
    :up => lb.ceil()
  }

  (rounded.to_int() else panic("it's a whole number")).with_commas()
}
