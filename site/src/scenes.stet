// Ready-made railways, each of which shows one thing that slack does.
import ./railway { Layout, Railway }
import ./track { Track }
import ./vehicle { Cargo }

pub table Scene | title: Str {
  hills         | "Over the hills"
  bounce        | "There and back"
  starting      | "Starting freight"
  echo          | "Heavy tail"
  runaway       | "Run-in"
  snatch        | "Breakaway"
  braking       | "Braking"
}

pub table caption(scene: Scene) -> Str {
  :hills    => "The train starts out stretched over the humps and bunched in the dips. A nudge runs through it all."
  :bounce   => "With every load the same, the bump goes out as a pull and comes back as a push."
  :starting => "The engine picks up its sixty wagons one at a time. That's the ripple of bangs."
  :echo     => "Where the empties meet the coal, part of the bump goes on and part bounces back."
  :runaway  => "The front slows on the climb while the tail is still falling, so the slack runs in."
  :snatch   => "A hard snatch tears the engine off. It runs up to the buffers, rolls back and couples on again."
  :braking  => "The air reaches the front wagons first, so the rest run in against them one by one."
}

// Sets a scene up, and sets it going.
pub fn open(scene: Scene) -> Railway {
  var railway = Railway(layout(scene))
  match scene {
    :hills | :bounce | :echo => railway.nudge(0, :left)
    :starting => railway.throttle = :ahead
    :runaway => {}
    :snatch => railway.snatch(0)
    :braking => {
      // It opens on a train that has got up to speed, just as the brakes are put on.
      railway.throttle = :ahead
      railway.run(4000)
      railway.throttle = :off
      railway.lever = :train
    }
  }

  railway
}

// The vehicle that's most worth watching.
pub table star(scene: Scene) -> Int {
  :hills or :bounce or :starting => 3
  :echo                          => 20
  :runaway or :braking           => 12
  :snatch                        => 0
}

fn layout(scene: Scene) -> Layout {
  match scene {
    :hills => Layout {
      track: Track.through([620, 380, 240, 260, 470, 260, 470, 260, 240, 480, 760]),
      loads: in_blocks([(4, :oil), (40, :timber), (4, :oil), (4, :coal)]),
      play: 14,
      middle: 5000,
    }
    :bounce => Layout { track: plain(), loads: in_blocks([(36, :oil)]), play: 12, middle: 5000 }
    :starting => Layout {
      track: plain(),
      loads: mixed_loads(60),
      play: 14,
      middle: 6700,
      is_closed_up: true,
    }
    :echo => Layout {
      track: plain(),
      loads: in_blocks([(20, :empty), (20, :coal)]),
      play: 10,
      middle: 5000,
    }
    :runaway => Layout {
      track: Track.through([900, 620, 300, 100, 180, 260, 120, 300, 600, 880, 1000]),
      loads: mixed_loads(24),
      play: 16,
      middle: 8700,
    }
    :snatch => Layout {
      track: Track.through([540, 400, 240, 200, 200, 200, 200, 360, 640, 500, 700]),
      loads: mixed_loads(30),
      play: 10,
      middle: 4200,
    }
    :braking => Layout { track: plain(), loads: in_blocks([(30, :coal)]), play: 16, middle: 6000 }
  }
}

fn plain() -> Track { Track.through(List.filled(track.post_count, 300)) }

fn in_blocks(blocks: [(Size, Cargo)]) -> List<Cargo> {
  blocks.flat_map(((count, cargo)) => List.filled(count, cargo))
}

// Short runs of each load, in an order that keeps neighbors close in weight so that a bump carries.
fn mixed_loads(count: Size) -> List<Cargo> {
  pattern: List<Cargo> = [:coal, :coal, :oil, :oil, :timber, :timber, :timber, :oil, :oil, :coal]
  List.filled_by(count, index => pattern[index % pattern.size])
}
