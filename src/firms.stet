// The three moving firms.
import ./town { Place }

// A firm's one wagon starts and ends the day at its yard.
pub table Firm | title: Str | yard: Place {
  you          | "You"      | Place { column: 4, row: 4 }
  ox           | "Ox"       | Place { column: 2, row: 1 }
  swift        | "Swift"    | Place { column: 7, row: 1 }
}

pub table Firm.rivals(self) -> [Firm; 2] {
  :you   => [:ox, :swift]
  :ox    => [:you, :swift]
  :swift => [:you, :ox]
}

// One value for each firm.
pub data ByFirm<T> { you: T, ox: T, swift: T }

pub fn ByFirm.of(self, firm: Firm) -> edit T {
  match firm {
    :you => @you
    :ox => @ox
    :swift => @swift
  }
}
