// Tries several lists of rules for a table, and keeps the one that makes the smallest file.
import ./atlas { Atlas }
import ./layout { Outcome }
import ./packed
import ./rules { RuleList }
import ./tables { Table }

// Returns the rules file.
pub fn shrink(source: Table) -> List<u8> {
  atlas = Atlas.new(source.layout)
  files = List.filled_by(source.layout.outcomes.size, outcome => {
    packed.pack(source, atlas, RuleList { rules: [], otherwise: Outcome(outcome) }).encode()
  })

  files.min_by(file => file.size) else panic("a layout has an outcome")
}
