// The game in hand, and the trial that's on the table.
import ./dealer { deal }
import ./game { Game }
import ./notebook
import ./water { run }

pub var current = Game(deal(:junior, 1))

var chosen_trial = notebook.untouched
pub live trial = @current.notebook.trial(@chosen_trial)

pub live real_hour = run(@current.model.geyser, @trial.pours)
pub live drawn_hour = run(@current.cutaway, @trial.pours)
pub live untouched_hour = run(@current.model.geyser, [])
