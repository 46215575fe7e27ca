// What the setting `never_repeats` does, as a reader of the report sees it.
import random
import ./bench { Bench, usual_rules }
import ./source { Rules }
import ./tower { Tower, config_with }
import ./trust { Fault }

const humidity_config = config_with([""], calm: 2h)
const camera_config = config_with([`"details":["d"],"never_repeats":true,`], calm: 2h)

// A camera's verdict stays the same, and its detail is the frame.
fn Tower.give_frames(edit self, frames: [Int]) {
  for frame in frames { @give_fields("\"v\":\"none\",\"d\":\"f{frame}\"") }
}

fn Tower.set_never_repeats(edit self) {
  @config = @config.replace(`"calm"`, `"never_repeats":true,"calm"`)
  @restart()
}

test "a source has to earn trust again when the setting is turned on or off" {
  var tower = Tower.new(humidity_config)
  tower.give([40.0, 41.0, 42.0, 43.0])
  tower.set_never_repeats()
  expect tower.state() == "unproven, needs 3, 0m"
  tower.give([43.0, 43.0, 43.0])
  expect tower.state() == "live, 3m"
  tower.config = humidity_config
  tower.restart()
  expect tower.state() == "unproven, needs 3, 3m"
}

test "a replay that drops one frame in seven is never live" {
  var tower = Tower.new(camera_config), rng = random.new(1)
  for minute in 0..30 {
    tower.give_frames([minute])
    expect tower.quantity().is_live == (minute >= 3)
  }

  tower.give_frames([0])
  expect tower.state() == "looping, needs 3, 30m+"
  expect tower.source().remarks
    == ["it went back to values first seen 30m00s earlier", "needs 3 good updates with new values"]

  var frame = 0
  for minute in 31..=180 {
    frame = (frame + if rng.below(7) == 0 { 2 } else { 1 }) % 30
    tower.give_frames([frame])
    expect tower.state() == "looping, needs 3, {minute - frame}m+"
  }

  tower.give_frames([30, 31])
  expect tower.state() == "looping, needs 1, 0m"
  tower.give_frames([32])
  expect tower.state() == "live, 0m"
}

test "a steady frame is no repeat, but one old frame is, even after a restart" {
  var tower = Tower.new(camera_config)
  tower.give_frames([0, 1, 2, 3, 4, 4, 4, 4, 4])
  expect tower.state() == "live, 4m"
  tower.give_frames([1])
  expect tower.state() == "looping, needs 3, 8m+"
  tower.give_frames([5, 6])
  expect tower.state() == "looping, needs 1, 0m"
  tower.restart()
  tower.give_frames([2])
  expect tower.state() == "looping, needs 3, 10m+"
  tower.give_frames([7, 8, 9])
  expect tower.state() == "live, 0m"
}

test "a source that had gone back when it was given the setting isn't live on those values" {
  var tower = Tower.new(humidity_config)
  tower.give([40.0, 41.0, 42.0, 43.0, 41.0])
  expect tower.state() == "live, 0m+"
  tower.set_never_repeats()
  expect tower.state() == "unproven, needs 3, 3m+"
  tower.give([41.0, 41.0, 41.0])
  expect tower.state() == "unproven, needs 3, 6m+"
  tower.give([44.0, 45.0, 46.0])
  expect tower.state() == "live, 0m"
}

test "a replay in any order is never live, and is dated from each frame's first time" (seed: Int) {
  var tower = Tower.new(camera_config), rng = random.new(seed), frame = 0
  tower.give_frames(List.filled_by(30, minute => minute))
  for minute in 30..=180 {
    tower.give_frames([frame])
    expect tower.state() == "looping, needs 3, {minute - frame}m+"
    frame = (frame + 1 + rng.below(29)) % 30
  }

  tower.give_frames([30, 31, 32])
  expect tower.state() == "live, 0m"
}

type Event = nothing | restart | long_stop | reboot | setting_is_flipped

fn Tower.has_setting(self) -> Bool { @config == camera_config }

fn Tower.suffer(edit self, event: Event) {
  match event {
    :nothing => return
    :restart => {}
    :long_stop => @pass(30m)
    :reboot => @reboot()
    :setting_is_flipped => @config = camera_config.replace("true", "{not @has_setting()}")
  }

  @restart()
}

test "whatever happens, values that it has gone back to aren't live, and are no younger" (
  seed: Int,
) {
  var tower = Tower.new(camera_config), rng = random.new(seed)
  var first_given = List<Moment>(), frame = 0, has_gone_back = false
  for _ in 0..100 {
    tower.give_frames([frame])
    if frame == first_given.size { first_given.push(tower.clocks.wall) }
    for event in [Event.nothing, Event.all.get(rng.below(20)) else :nothing] {
      tower.suffer(event)
      if not (has_gone_back and tower.has_setting()) { continue }
      expect not tower.quantity().is_live and tower.source().updates_needed == 3
      expect tower.source().reading?.measured_at == first_given[frame]
      expect tower.source().reading?.may_be_older == true
    }

    next = match rng.below(8) {
      0 => rng.below(first_given.size)
      1..=4 => frame
      else => first_given.size
    }

    if next != frame { has_gone_back = next < first_given.size }
    frame = next
  }
}

test "a frame is remembered for 2,048 changes" {
  (frames, fault) = each<(Int, Fault?)>((2048, :looping(1, 2048m)), (2049, none))
  var bench = Bench.new(Rules { ..usual_rules(), never_repeats: true })
  bench.write(List.filled_by(frames, frame => frame) + [0])
  expect bench.fault() == fault
}
