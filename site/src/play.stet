// The bowl on the table, and everything that changes it.
import ./bowls { Bowl }
import ./rules/game { Game }

pub var bowl = Bowl.first_frost
pub var game = Game(Bowl.first_frost.design())
