// The globe, which shows the darkness, the paths that are open, and a pin for each card.
import browser
import extra/gestures { Motion }
import ../globe/labels { Spot }
import ../globe/land
import ../globe/viewpoint { Camera, Viewpoint }
import ../receiver/seeking
import ../state/album
import ../state/desk
import ../state/keys
import ../state/night
import ../world/earth
import ../world/stations { StationId, station_ids, stations }
import ../world/ticks
import ./globe_painting

const degrees_per_pixel = 0.4

// An arrow turns the globe as far as a drag across a tenth of this many pixels.
const key_frame = 300.0

pub view Globe() {
  var seen_from = Viewpoint { north: 30.0, east: -30.0 }
  var pointers = gestures.Pointers.new()
  var is_turning_by_itself = false
  live camera = @seen_from.camera()
  live minute = ticks.start_of_minute(night.now)
  live pinned = station_ids.filter(id => album.log.has(id))

  task turn_to_station {
    restart on desk.subject

    id = desk.subject else return
    goal = Viewpoint.over_path_to(stations[id].position)
    @is_turning_by_itself = true
    while @is_turning_by_itself and @seen_from != goal and @pointers.count() == 0 {
      @seen_from = @seen_from.toward(goal)
      await sleep(20ms)
    }
  }

  fn keep_painted(canvas: HTMLCanvasElement) {
    pen = canvas.get_context("2d") else return
    dots = land.dots()
    loop {
      painted = (@seen_from, @minute)
      globe_painting.paint(pen, @camera, earth.sun_at(@minute), dots)
      await until (@seen_from, @minute) != painted
      _ = await Window.next_frame()
    }
  }

  fn turn(motion: Motion) {
    @is_turning_by_itself = false
    @seen_from = @seen_from.turned(motion.dy * degrees_per_pixel, -motion.dx * degrees_per_pixel)
  }

  fn press(event: KeyEvent) {
    motion = gestures.key(event, key_frame, key_frame) else return
    event.prevent_default()
    keys.keep_arrows(event)
    turn(motion)
  }

  <div
    class="globe"
    role="img"
    aria-label="A globe with {@pinned.size.with_noun("pin", "pins")}"
    tabindex="0"
    on.keydown={press(event)}
    on.pointerdown={if event.button == 0 { @pointers.press(event) }}
    on.pointermove={if @pointers.move(event) is some(motion) { turn(motion) }}
    on.pointerup={@pointers.lift(event)}
    on.pointercancel={@pointers.cancel(event)}
  >
    <canvas
      width={globe_painting.size}
      height={globe_painting.size}
      on.mount={await keep_painted(element)}
    ></canvas>
    <svg viewBox="-100 -100 200 200">
      for id in seeking.arriving(night.latest) { <SignalPath id={id} camera={@camera}/> }
      <Places pinned={@pinned} camera={@camera}/>
    </svg>
  </div>
}

view SignalPath(id: StationId, camera: Camera) {
  <path
    class="route"
    class.tuned={desk.subject == id}
    d={camera.outline(earth.path_to(stations[id].position))}
  />
}

// A pin's head is this far from its point.
const head = Spot { x: 20, y: -80 }

fn spot_of(id: StationId, camera: Camera) -> Spot { Spot.of(camera.project(stations[id].position)) }

// The drawing has a radius of 100.
fn units(thousandths: Int) -> Text { (F64(thousandths) / 10.0).to_fixed(1) }

view Places(pinned: List<StationId>, camera: Camera) {
  live shown = pinned.filter(id => camera.project(stations[id].position).z > 0.0)
  live home: List<Spot> = if camera.project(earth.home).z > 0.0 {
    [Spot.of(camera.project(earth.home))]
  } else {
    []
  }

  live heads =
    @shown.map(id => spot_of(id, camera)).map(at => Spot { x: at.x + head.x, y: at.y + head.y })

  // The pins round home are too crowded for labels.
  live named = @shown.filter(id => stations[id].km() > 1000)
  live placed = labels.place(@home + @named.map(id => spot_of(id, camera)), @home + @heads)

  for id in @shown {
    at = spot_of(id, camera)
    <g class="pin" transform="translate({units(at.x)} {units(at.y)})">
      <line x2={units(head.x)} y2={units(head.y)}/>
      <circle cx={units(head.x)} cy={units(head.y)} r="2.8"/>
      if @named.find(id) is some(i) {
        <Label text={stations[id].call_sign} middle={@placed[@home.size + i]} from={at}/>
      }
    </g>
  }
  if @home.first() is some(at) {
    <g class="home" transform="translate({units(at.x)} {units(at.y)})">
      <circle r="2.2"/>
      <Label text="You" middle={@placed[0]} from={at}/>
    </g>
  }
}

view Label(text: Str, middle: Spot?, from: Spot) {
  at = middle else return

  <text x={units(at.x - from.x)} y={units(at.y - from.y)}>{text}</text>
}
