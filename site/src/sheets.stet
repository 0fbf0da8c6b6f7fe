// All that the clerk has pasted. The rest of the page is worked out from this and the rules.
import json { Json }
import ./reading/cells { DateOrder }
import ./reading/columns { Sheet }
import ./reading/reader { Records, read_sheets }

pub data Sheets {
  dockets: Text = "",
  samples: Text = "",
  intake: Text = "",
  date_order: DateOrder = :day_first,
}

pub Sheets is Json

pub fn Sheets.text(self, sheet: Sheet) -> Str {
  match sheet {
    :dockets => @dockets
    :samples => @samples
    :intake => @intake
  }
}

pub fn Sheets.with_text(self, sheet: Sheet, text: Str) -> Sheets {
  match sheet {
    :dockets => Sheets { ..self, dockets: text }
    :samples => Sheets { ..self, samples: text }
    :intake => Sheets { ..self, intake: text }
  }
}

pub fn Sheets.with_more(self, sheet: Sheet, more: Str) -> Sheets {
  before = @text(sheet)
  line_break = if before.is_empty() or before.ends_with("\n") { "" } else { "\n" }
  @with_text(sheet, before + line_break + more.replace("\r\n", "\n").replace("\r", "\n"))
}

pub fn Sheets.records(self) -> Records { read_sheets(@dockets, @samples, @intake, @date_order) }
