import icons { Icon }
import time { YearMonth }
import widgets/menus { Menu, MenuItem }
import ../desk
import ../exports { collections_file, statements_file, unmatched_file }
import ../navigation

pub view Downloads(month: YearMonth) {
  <Menu>
    view label() { <Icon name={icons.download}/> "Download CSV" }
    <MenuItem on.click={download("statements-{month}", statements_file(navigation.statements))}>
      "One line for each farm"
    </MenuItem>
    <MenuItem
      on.click={download(
        "collections-{month}",
        collections_file(navigation.statements, desk.report),
      )}
    >
      "One line for each collection"
    </MenuItem>
    <MenuItem on.click={download("unmatched-samples", unmatched_file(desk.unmatched, desk.report))}>
      "The unmatched samples"
    </MenuItem>
  </Menu>
}

fn download(name: Str, text: Str) {
  Files.download(Files.from_bytes("{name}.csv", "text/csv", text))
}
