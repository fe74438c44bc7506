// The state of the interface, and what the learner can do to it.
import ./grid { Direction }
import ./relief { Relief }
import ./site { Site }
import ./survey { Cup, Refusal, Survey }

// What the learner is told about her last action.
pub type Notice = refused(Refusal) | flag_pulled | cup_ran(Cup)

// A cup whose water is still running, and how far along its route it has come.
pub data Pouring { cup: Cup, step: Size = 0 }

pub type App {
  pub readonly survey: Survey,
  pub readonly relief: Frozen<Relief>,
  pub readonly notice: Notice? = none,
  pub readonly pouring: Pouring? = none,
}

pub fn App.new(seed: u32) -> App {
  site = Site.new(seed)
  App { relief: Frozen.of(Relief.new(site)), survey: Survey.new(site) }
}

pub fn App.walk(edit self, direction: Direction) {
  @notice = none
  @survey.walk(direction) catch refusal { @notice = :refused(refusal) }
}

pub fn App.plant_flag(edit self) {
  @notice = none
  @survey.plant_flag() catch refusal { @notice = :refused(refusal) }
}

pub fn App.pull_flag(edit self) {
  @notice = :flag_pulled
  @survey.pull_flag() catch refusal { @notice = :refused(refusal) }
}

pub fn App.pour(edit self) {
  @notice = none
  cup = @survey.pour() catch refusal {
    @notice = :refused(refusal)
    return
  }

  @pouring = Pouring { cup }
}

pub fn App.is_animating(self) -> Bool { @pouring is not none }

// Moves the running water on by one cell.
pub fn App.tick(edit self) {
  if edit @pouring is some(pouring) {
    pouring.step += 1
    if pouring.step == pouring.cup.route.size {
      @notice = :cup_ran(pouring.cup)
      @pouring = none
    }
  }
}
