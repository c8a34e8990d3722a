// A track record as the picture shows it. Judging is slow, so only its top places are judged.
import ./chance { Level }
import ./season { Outing }
import ./track_record { Career, TrackRecord }

// `outings` has a list for each place that's judged, with one for each year.
pub type JudgedRecord {
  pub readonly years: List<Text>,
  pub readonly careers: List<Career>,
  pub readonly outings: List<List<Outing?>>,
}
  // The picture knows a place by its name.
  claim every later in 0..@careers.size {
    every earlier in 0..later { @careers[earlier].name != @careers[later].name }
  }

pub fn JudgedRecord.new(record: TrackRecord, top_places: Size, level: Level) -> JudgedRecord {
  JudgedRecord {
    years: record.seasons.map(season => season.year),
    careers: record.careers,
    outings: record.careers[..top_places].map(career => record.outings_of(career.name, level)),
  }
}

pub fn JudgedRecord.empty() -> JudgedRecord { JudgedRecord { years: [], careers: [], outings: [] } }
