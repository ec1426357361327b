// Writes a list of trains as a CSV file, which a spreadsheet will show just as it's written.
import csv
import server/http
import server/sheets
import ./answers { Found, Shortlisted }
import ./fit { Scale }
import ./plant { Recipe, Tag }
import ./train_rules

pub fn full_list(recipe: Recipe, scale: Scale, found: Found) -> http.Response {
  download(recipe, scale, "trains", found, [])
}

pub fn shortlist(recipe: Recipe, scale: Scale, best: Shortlisted) -> http.Response {
  download(recipe, scale, "shortlist", best.found, [
    Figures {
      heading: "Vessels",
      values: best.found.trains.map(train => train_rules.vessels(train).size),
    },
    Figures { heading: "Capacity (mL)", values: best.capacities_ml },
  ])
}

// A column that has a number for each train.
data Figures { heading: Text, values: List<Int> }

// The sheet has a row for each train. Its columns are the figures, and then one for each step.
fn download(
  recipe: Recipe,
  scale: Scale,
  kind: Str,
  found: Found,
  figures: [Figures],
) -> http.Response {
  var sheet = csv.Writer.for_people(',')
  sheet.write_cell("Train")
  for column in figures { sheet.write_cell(column.heading) }

  for index, step in answers.scaled_steps(recipe, scale) {
    sheet.write_cell("Step {index + 1}: {step.name} ({step.volume_ml} mL)")
  }

  sheet.end_row()
  number_formats = List.filled(1 + figures.size, csv.ColumnFormat.general)
  tag_formats = found.unit_tags.map(tag_format)
  for index, train in found.trains {
    numbers: List<Text> = ["{index + 1}"] + figures.map(column => "{column.values[index]}")

    // This is the writer's only call that takes a format for each cell, and not for a whole column.
    sheet.write_row_with_nulls(
      numbers + found.tags_of(train),
      nulls: [],
      kinds: copy number_formats + train.map(unit => tag_formats[unit]),
    )
  }

  factor = scale.text()
  sheets.download("{recipe.tag}-x{factor.without_trailing_zeros()}-{kind}.csv", sheet)
}

// ## Marking tags

// :words doesn't mark a tag that would be shown as a date. :codes does, but it also marks ordinary
// tags such as R-101, so it's only used for a tag that needs it.
fn tag_format(tag: Tag) -> csv.ColumnFormat {
  if looks_like_a_date(tag) { :codes } else { :words }
}

const months: Str =
  "january february march april may june july august september october november december"

const digits_and_hyphens = ascii_set("0123456789-")

// A month's name, or at least three letters of it, with a number, as in SEP-1 or 2DEC.
fn looks_like_a_date(tag: Tag) -> Bool {
  word = tag.trim_chars(digits_and_hyphens).lower_ascii()
  word.size >= 3
    and months.words().any(month => month.starts_with(word))
    and tag.bytes.any(c => c.is_digit())
}
