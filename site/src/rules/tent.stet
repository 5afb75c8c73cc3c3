// The show that's on, where its scores came from, and every way in which the page can change it.
import ./bottle { Bottle }
import ./crowd { Crowd }
import ./invent { Percent, Recipe }
import ./scoreboard { Entry }
import ./show { Show, Step }

pub type Source = invented(Recipe) | loaded(Crowd)

fn Source.crowd(self) -> Crowd {
  match self {
    :invented(recipe) => invent.invent(recipe)
    :loaded(people) => people
  }
}

// The source and the show are private, so `seen` and `revealed` are the page's only ways to a
// score.
pub type Tent { source: Source, show: Show, pub readonly scoreboard: List<Entry> = [] }
  // Whatever has happened since, the scores are just those that were loaded or invented.
  claim if @source is :loaded(people) { identical(@show.crowd, people) }
  claim if @source is :invented(recipe) { identical(@show.crowd, invent.invent(recipe)) }

pub fn Tent.new(take source: Source, seed: Int) -> Tent {
  claim identical(result.source, source)
  claim identical(result.show, Show(result.show.crowd, seed))

  Tent { show: Show(source.crowd(), seed), source }
}

// These two are for other files' claims. The scores include a round that's sealed.
pub spec fn Tent.scores(self) -> Crowd { @show.crowd }
pub spec fn Tent.is_loaded(self) -> Bool { @source is :loaded(_) }

pub fn Tent.seen(self) -> Show {
  claim if @show.act() != :bottle or @is_loaded() { identical(result, @show.as_seen()) }

  @bottle()?.seen_in(@show) else @show.as_seen()
}

// The page is given the bottle itself only once the class has made its call.
pub fn Tent.revealed(self) -> Bottle? {
  claim result is none or @show.scene is :label(_)

  if @show.scene is :label(_) { @bottle() } else { none }
}

// The bottle that goes with the latest toss. Only an invented crowd has one, and only in act VI.
fn Tent.bottle(self) -> Bottle? {
  :invented(recipe) = @source else return none
  if @show.act() == :bottle { bottle.fill(@show.crowd, recipe, @show.tosses) } else { none }
}

// Returns none if a teacher loaded the crowd. The rest of the recipe is private, since its seed
// would give away a sealed round.
pub fn Tent.luck(self) -> Percent? {
  if @source is :invented(recipe) { recipe.luck } else { none }
}

pub fn Tent.play(edit self, step: Step) {
  claim identical(@source, old @source) and identical(@show.crowd, old @show.crowd)
  claim identical(@show, if old @refuses(step) { old @show } else { (old @show).after(step) })

  if @refuses(step) { return }
  @show.apply(step)
  scoreboard.follow(edit @scoreboard, @seen(), @revealed()?.contents)
}

// A bottle's trial needs a day that can be invented, and someone for each group.
fn Tent.refuses(self, step: Step) -> Bool {
  step == :toss_coins
    and @show.act() == :bottle
    and (@source is :loaded(_) or @show.selection().stage.size < 2)
}

// Starts the show again, but keeps the class's favorite cure.
pub fn Tent.restart(edit self, take source: Source, seed: Int) {
  claim identical(@source, source)
  claim identical(@show, Show(@show.crowd, seed).after(:choose(old @show.cure)))

  cure = @show.cure
  self = Tent(source, seed)
  @play(:choose(cure))
}

// Invents both rounds again, for the same people, unless the luck is as it was.
pub fn Tent.set_luck(edit self, luck: Percent) {
  // A teacher's own scores are never touched.
  claim if old @source is :loaded(_) { identical(self, old self) }
  claim if old @source is :invented(recipe) { @source == :invented(Recipe { ..recipe, luck }) }
  claim if @source == old @source {
    identical(self, old self)
  } else {
    identical(@show, (old @show).with_crowd(@show.crowd))
  }

  :invented(recipe) = @source else return
  if luck == recipe.luck { return }
  source = Source.invented(Recipe { ..recipe, luck })
  self = Tent { show: @show.with_crowd(source.crowd()), source }
}
