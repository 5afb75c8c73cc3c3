// The six acts, and how far each has got.

pub table Act | numeral: Str | title: Str {
  hook        | "I"          | "The hook"
  cure        | "II"         | "The cure"
  backward    | "III"        | "Backward"
  trick       | "IV"         | "The trick"
  trial       | "V"          | "A fair test"
  bottle      | "VI"         | "The mystery bottle"
}

pub fn Act.has_coins(self) -> Bool { self is :trial | :bottle }

pub type TrialPhase = waiting | tossed | opened | repeated

// What the class says that a bottle holds.
pub table Call | label: Str {
  real         | "Real"
  water        | "Water"
  cant_tell    | "Can't tell"
}

// An act, and how far it has got. Time runs backward only in the third. The sixth ends with
// `label`, in which the class has made its call and reads the bottle's label.
pub type Scene =
  | hook
  | cure(is_awarded: Bool)
  | backward(is_reversed: Bool)
  | trick
  | trial(TrialPhase)
  | bottle(TrialPhase)
  | label(Call)

pub table opening(act: Act) -> Scene {
  :hook     => :hook
  :cure     => :cure(false)
  :backward => :backward(false)
  :trick    => :trick
  :trial    => :trial(:waiting)
  :bottle   => :bottle(:waiting)
}

pub fn Scene.act(self) -> Act {
  match self {
    :hook => :hook
    :cure(_) => :cure
    :backward(_) => :backward
    :trick => :trick
    :trial(_) => :trial
    :bottle(_) | :label(_) => :bottle
  }
}

// How far the trial has got, in an act that has one.
pub fn Scene.phase(self) -> TrialPhase? {
  match self {
    :trial(phase) | :bottle(phase) => phase
    :label(_) => :repeated
    else => none
  }
}

// Acts V and VI take their trials through the same phases.
pub fn Scene.with_phase(self, phase: TrialPhase) -> Scene {
  require @phase() is not none

  if self is :trial(_) { :trial(phase) } else { :bottle(phase) }
}
