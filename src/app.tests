import ./pipeline { Pipeline }
import ./world { World }

test "the selection stays on its file for as long as that's in the stage" (
  seed: u64,
  order: Order,
) {
  var real = World.new(is_orderly: true), known = Pipeline.new(List.filled(3, Stage.new(2s)))
  var app = App.new(["inbox", "convert", "outbox"], Frozen.of(Report.new(known)))
  app.open_stage()
  while app.order != order { app.sort_by_next() }

  var selected: Int? = none  // the world's number for it
  for round in world.busy_rounds(seed) {
    scan = real.play(round)
    known.observe(real.now, scan.readings)
    app.update(Frozen.of(Report.new(known)))
    look = scan.looks[0] else continue
    for name, file in look.files {
      if file.number == selected { expect app.selected_file() == name }
    }

    selected = app.selected_file().map(name => look.files[name].number)
  }
}
