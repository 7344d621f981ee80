// Every reason that a command is refused, and its words. A refusal exits with 1, and leaves the
// image unchanged.
import ./blocks { TooComplex }
import ./catalogs { Kind }
import ./layouts { max_yarns }
import ./memories { Name }
import ./pieces { BrokenPiece, Flaw }

pub type Refusal =
  | name_taken(Name, by: Kind)
  | not_stored(Name)
  | no_room(Name, needed: Int, free: Int)
  | too_complex(Name, TooComplex)
  | flawed_plan(Flaw, PlanSource)
  | in_use(Name, by: List<Name>)
  | replaces_piece(Name)
  | would_break(Name, List<BrokenPiece>)

// The file that a plan was read from, and the line of each of its bands.
pub data PlanSource { file: Text, line_numbers: List<Int> }

pub Refusal is Shown {
  fn text(self) -> Text {
    match self {
      :name_taken(name, kind) => "there's already a {kind} named {name}"
      :not_stored(name) => "there's no pattern or piece named {name}"
      :no_room(name, needed, free) => {
        reason = "it needs {needed.with_noun("byte")}, with {free.with_commas()} free in all"
        "{name} won't fit: {reason}"
      }
      :too_complex(name, :too_many_yarns(count)) =>
        "{name} won't fit: it has {count} yarns, and a pattern can have {max_yarns}"
      :too_complex(name, :too_many_passes(count)) =>
        "{name} won't fit: its {count} passes are more than any image can hold"
      :flawed_plan(flaw, source) => {
        :bad_band(position, _, _) = flaw else return describe(flaw)
        "{source.file}: line {source.line_numbers[position]}: {describe(flaw)}"
      }
      :in_use(name, users) => "{name} can't be removed, since it's used by {users.join(", ")}"
      :replaces_piece(name) => "{name} can't be replaced, since it's a piece"
      :would_break(name, broken) => {
        harm = broken.map(piece => "{piece.name} ({describe(piece.flaw)})")
        "{name} can't be replaced, since that would break {harm.join(", ")}"
      }
    }
  }
}

fn describe(flaw: Flaw) -> Text {
  match flaw {
    :bad_band(_, name, :not_stored) => "there's no pattern named {name}"
    :bad_band(_, name, :is_piece) => "{name} is a piece, and not a pattern"
    :bad_band(_, name, :overhangs) => "{name} overhangs an edge of the piece"
    :bad_band(_, name, :lacks_ground(yarn)) => "{name} has no stitch of '{yarn}'"
    :two_names(yarn, first, second) => "'{yarn}' is named both \"{first}\" and \"{second}\""
    :shared_name(first, second, name) => "'{first}' and '{second}' are both named \"{name}\""
  }
}
