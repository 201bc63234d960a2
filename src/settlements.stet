// How a channel was set up at each time, according to the archives that supplied its samples. The
// first to settle a time has the last word, so lower archives' samples have to match.
import ./grid { Rate }
import ./instruments { Epoch, Instrument }
import ./offer { Rank }
import ./spans { Span }
import ./timeline { Timeline }
import ./track { Setting, Track }

// What an epoch's samples have to match. Only samples can settle the rates, since an epoch gives
// one roughly or not at all. Until an archive that supplies some has had its whole turn, there are
// no rates here, and any will do.
pub data Settlement { epoch: Span, instrument: Instrument, rates: List<Rate> = [] }

pub fn Settlement.at_rate(self, rate: Rate) -> Setting { Setting { rate, instrument: @instrument } }

// A time's label is its place in `list`.
pub type Settlements {
  pub readonly times: Timeline = Timeline.new(),
  pub readonly list: List<Settlement> = [],
}

pub fn Settlements.new() -> Settlements { Settlements {} }

// Gives the epoch's instrument to whatever parts of these spans have none yet.
pub fn Settlements.add(edit self, spans: [Span], epoch: Epoch) {
  for span in spans { @times.fill(span, @list.size) }
  @list.push(Settlement { epoch: epoch.span, instrument: epoch.instrument })
}

// Where this archive was the first to supply samples, lower ones are held to its rates in the
// epoch.
pub fn Settlements.add_rates(edit self, track: Track, archive: Rank) {
  for entry in @times.entries {
    edit settled = @list[entry.label]
    if settled.rates.is_empty() and not track.rates_from(archive, entry.span).is_empty() {
      settled.rates = track.rates_from(archive, settled.epoch)
    }
  }
}
