// The state of the interface, and what the learner can do to it.
import ./grid { Direction }
import ./relief { Relief }
import ./site { Site }
import ./survey { Refusal, Survey }

// What the learner is told about her last action.
pub type Notice = refused(Refusal) | flag_pulled

pub type App {
  pub readonly survey: Survey,
  pub readonly relief: Frozen<Relief>,
  pub readonly notice: Notice? = none,
}

pub fn App.new(seed: u32) -> App {
  site = Site.new(seed)
  App { relief: Frozen.of(Relief.new(site)), survey: Survey.new(site) }
}

pub fn App.walk(edit self, direction: Direction) {
  @notice = none
  @survey.walk(direction) catch refusal { @notice = :refused(refusal) }
}

pub fn App.plant_flag(edit self) {
  @notice = none
  @survey.plant_flag() catch refusal { @notice = :refused(refusal) }
}

pub fn App.pull_flag(edit self) {
  @notice = :flag_pulled
  @survey.pull_flag() catch refusal { @notice = :refused(refusal) }
}
