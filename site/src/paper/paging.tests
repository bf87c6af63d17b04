import ../rules/draw { Draw }
import ../rules/entrants { max_entrants }
import ../rules/formats { Format }

fn pages(format: Format, field: Size) -> List<Page> {
  paginate(panels.panels_for(Draw(field, format.blocks(:english))))
}

test "pools grow with their members, and share a sheet when they can" {
  heights = pages(:one_cup, 14).map(page => page.panels.map(it => it.height))
  expect heights == [[68, 68], [84, 84], [174], [154]]
}

test "a large bracket is split so that each match is on one sheet" {
  (field, sheets) = each((16, 1), (17, 3), (33, 5), (100, 9), (max_entrants, 17))
  branches = pages(:knockout, field)
    .flat_map(it => it.panels)
    .filter_map(it => if it.content is :bracket(branch) { some(branch) } else { none })
  expect branches.size == sheets
  drawn = branches.flat_map(it => it.columns().flatten()).filter(id => id < field)
  expect drawn.sorted() == List.filled_by(field - 1, n => Size(n + 1))
}

expect pages(:two_cups, 0).is_empty() and pages(:two_cups, 1).is_empty()
