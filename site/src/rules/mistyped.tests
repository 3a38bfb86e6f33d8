test "a page that can't be read is noticed" {
  word = each("p0", "p12a", "v10000")
  expect unread_heading_part(line.split("{word} John Smith")) == :volume_or_page
  expect unread_heading_part(line.split("John Smith p15")) == :volume_or_page
  expect unread_heading_part(line.split("p15 Peter Vine, see p3")) is none
}

test "a year or a register after a comma is told from a volume or a page" {
  expect unread_heading_part(line.split(each("p14, 1762", "p14, burials"))) == :year_or_register
  expect unread_heading_part(line.split("v1, 1762 p14")) == :volume_or_page
}
