// What a review of examples/bridge.net prints and saves, for the scenes beside this file.

pub const whole = "Observations: 20  Rejected: 0  Unknowns: 8"
pub const without_one = "Observations: 19  Rejected: 1  Unknowns: 8"
pub const first_proposal = """
  Step 1: reject line 16 (distance B D)?
    Normalized residual -11.87, redundancy 0.535.
    The reading looks 48.7 mm too large.
  [y]es, [n]o, [r]eport, [s]ave and finish, [q]uit?
  """
pub const second_proposal = """
  Step 2: reject line 31 (angle E D A)?
    Normalized residual 7.76, redundancy 0.645.
    The reading looks 19.3 sec too small.
  [y]es, [n]o, [b]ack, [r]eport, [s]ave and finish, [q]uit?
  """

pub const header = "\u{feff}step,line,observation,residual,unit,normalized,redundancy,reason\n"

pub const finding = "largest normalized residual above 3.29"
pub const second_row = "2,31,angle E D A 113-25-33.6,12.5,sec,7.76,0.645,"

// The CSV writer quotes a row that has a minus sign, so that no spreadsheet sees a formula in it.
pub fn first_row(note: Str) -> Text {
  `"1","16","distance B D 737.931","-26.1","mm","-11.87","0.535",` + "\"{finding}{note}\"\n"
}
