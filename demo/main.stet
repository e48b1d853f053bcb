// Sizes a photo pipeline, in which upload feeds decode, and decode sends every photo to thumbnail
// and a fifth of them to moderate. The reports are written out here, where a real program would
// collect them from its workers.
import adviser { Adviser, Link, Report, Stage }

const goal: List<(Str, F64)> = [("upload", 200.0)]

fn photo_pipeline() -> Adviser {
  stages = [
    Stage { name: "upload", workers: 4 },
    Stage { name: "decode", workers: 2 },
    Stage { name: "thumbnail", workers: 6 },
    Stage { name: "moderate", workers: 1, max_workers: 8 },
  ]

  links = [
    Link { from: "upload", to: "decode" },
    Link { from: "decode", to: "thumbnail" },
    Link { from: "decode", to: "moderate", share: 0.2 },
  ]

  Adviser(stages, links)
}

fn main() {
  var pipeline = photo_pipeline()

  // Every stage moves only 50 photos a second, but that's all decode's doing.
  uploader = Report { items_in: 750, items_out: 750, busy: 3s, blocked: 57s }
  thumbnailer = Report { items_in: 500, items_out: 1500, busy: 5s, starved: 55s }
  pipeline.observe("upload", [uploader; 4])
  pipeline.observe("decode", [Report { items_in: 1500, items_out: 1500, busy: 60s }; 2])
  pipeline.observe("thumbnail", [thumbnailer; 6])
  pipeline.observe("moderate", [Report { items_in: 600, items_out: 6, busy: 40s, starved: 20s }])

  first = pipeline.advise(goal, budget: 20)
  Console.print("After the first minute:\n{first}")

  // Here a real program would start and stop its workers.
  pipeline.apply(first)

  // The eight decoders get in each other's way, and manage 160 photos a second rather than 200.
  busy_uploader = Report { items_in: 9600, items_out: 9600, busy: 38.4s, blocked: 21.6s }
  busy_thumbnailer = Report { items_in: 4800, items_out: 14_400, busy: 48s, starved: 12s }
  moderator = Report { items_in: 640, items_out: 6, busy: 42.7s, starved: 17.3s }
  pipeline.observe("upload", [busy_uploader])
  pipeline.observe("decode", [Report { items_in: 1200, items_out: 1200, busy: 60s }; 8])
  pipeline.observe("thumbnail", [busy_thumbnailer; 2])
  pipeline.observe("moderate", [moderator; 3])

  Console.print("\nAfter the second:\n{pipeline.advise(goal, budget: 20)}")
  Console.print("\nWith a budget of 15:\n{pipeline.advise(goal, budget: 15)}")
}
