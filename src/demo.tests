import ./pipeline { Pipeline }
import ./report { Report }
import ./stage { Stage }

type Watched { demo: Demo, known: Pipeline }

fn Watched.new(seed: u64) -> Watched {
  stages =
    Post.all.map(post => Stage.new(interval, if post == limited_post { limit } else { none }))
  Watched { demo: Demo.new(seed), known: Pipeline.new(stages) }
}

fn Watched.run_to(edit self, end: Duration) -> Report {
  while interval * @known.scans <= end {
    now = interval * @known.scans
    @known.observe(now, @demo.scan(now))
  }

  Report.new(@known)
}

test "the monitor learns the real waits, and then finds the jam and only that" {
  var watched = Watched.new(each([u64(1), 2, 3, 4, 5]))
  calm = watched.run_to(24s)
  expect calm.stuck_count() == 0
  for post in Post.all {
    typical = calm.pipeline.stages[Int(post)].norm.typical else panic("{post} timed nothing")
    expect post.work / 2 <= typical <= post.work * 3 / 2
  }

  jammed = watched.run_to(59s)
  summary = jammed.summaries[Int(Post.convert)]
  expect watched.demo.narration() == "convert is jammed"
  expect summary.unusual > summary.over_limit > 0 and jammed.stuck_count() == summary.stuck
}

test "every kind of trouble turns up and clears, and no journey is in doubt" {
  var watched = Watched.new(7), stories = Set<Text>()
  for step in 0..60 {
    known = watched.run_to(5s * step).pipeline
    stories.add(watched.demo.narration().words().last() else "")
    for at, stage in known.stages {
      expect stage.files.size < 60
      for name, _ in stage.files {
        id = known.journeys.id_at(at, name) else panic("{name} has no journey")
        expect known.journeys.get(id) is some(journey)
          and journey.steps.all(visit => visit.maybe_from is none)
      }
    }
  }

  expect stories.keys() == ["now", "jammed", "move", "file"]
}
