// The pieces on a sheet, and how two sheets differ.
import sql { Row }

// One physical thing. Two with the same model and no serial number are interchangeable.
pub data Piece is Row { model_id: Int, serial: Text? }

// A shortage or a surplus, as it's first saved.
pub data PieceOfBooking is Row { booking_id: Int, piece: Piece }

// People copy a serial number with or without its spaces, hyphens and capitals, so only its letters
// and digits count. Returns none if it has none, or isn't ASCII.
pub fn plain_serial(written: Str) -> Text? {
  if not written.bytes.is_ascii() { return none }
  kept = written.bytes.filter(byte => byte.is_letter() or byte.is_digit())
  if kept.is_empty() { none } else { kept.upper_ascii().into_text() }
}

// Returns their models and their serial numbers, as a statement's `unnest` takes them.
pub fn columns(pieces: [Piece]) -> (List<Int>, List<Text?>) {
  (pieces.map(piece => piece.model_id), pieces.map(piece => piece.serial))
}

// The condition that a row has one of these items. It's never true of a counted piece.
pub fn is_one_of(items: [Piece]) -> sql.Fragment<Piece> {
  (model_ids, serials) = columns(items.filter(piece => piece.serial is not none))
  """
    serial is not null
      and (model_id, serial) in (select * from unnest({model_ids}::int8[], {serials}::text[]))
    """
}

pub data Differences { short: List<Piece>, surplus: List<Piece> }

pub fn compare(went_out: [Piece], came_back: [Piece]) -> Differences {
  claim every piece: Piece {
    copies(result.short, piece) == max(copies(went_out, piece) - copies(came_back, piece), 0)
  }

  claim every piece: Piece {
    copies(result.surplus, piece) == max(copies(came_back, piece) - copies(went_out, piece), 0)
  }

  // Nothing is short that didn't go out, and no piece is both short and surplus.
  claim every piece in result.short { went_out.has(piece) and not result.surplus.has(piece) }

  var short = List<Piece>(), surplus = copy came_back
  for at, piece in went_out {
    invariant every other: Piece {
      copies(short, other) == max(copies(went_out[..at], other) - copies(came_back, other), 0)
        and copies(surplus, other)
          == max(copies(came_back, other) - copies(went_out[..at], other), 0)
    }

    if surplus.find(piece) is some(found) { _ = surplus.remove(found) } else { short.push(piece) }
  }

  Differences { short, surplus }
}

spec fn copies(pieces: [Piece], piece: Piece) -> Int { pieces.count(each => each == piece) }
