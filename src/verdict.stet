// Decides whether a figure still agrees with its sources.
import json { Json }
import ./amount { Amount }
import ./book { Source }
import ./style { Style }
import ./units { Quantity }

// A figure has one link, or one for each of its equally likely sources.
pub data Link { source: Source, style: Style }

pub Link is Json

pub table Status | label: Str        | is_outdated: Bool {
  unlinked       | "no source"       | false
  current        | "ok"              | false
  stale          | "stale"           | true
  // Some of an uncertain figure's sources read differently, and some don't.
  maybe_stale    | "maybe stale"     | true
  vanished       | "source vanished" | true
}

// `readings` has what each link would have the figure show, or none if its source has vanished.
pub data Verdict { status: Status, is_uncertain: Bool, readings: List<Amount?> }

spec fn has_vanished(link: Link, values: Map<Source, Quantity>) -> Bool {
  source = values.get(link.source) else return true
  not link.style.can_convert(source)
}

// Whether the link's source, rounded as it was, gives this figure.
pub spec fn gives(link: Link, values: Map<Source, Quantity>, figure: Amount) -> Bool {
  source = values.get(link.source) else return false
  link.style.can_convert(source) and link.style.is_reading(figure, source)
}

pub fn Link.read(self, values: Map<Source, Quantity>) -> Amount? {
  claim (result is none) == has_vanished(self, values)
  claim if result is some(shown) { gives(self, values, shown) }

  @style.read(try values.get(@source))
}

pub fn Link.agrees(self, values: Map<Source, Quantity>, figure: Amount) -> Bool {
  claim result == gives(self, values, figure)

  source = values.get(@source) else return false
  @style.gives(source, figure)
}

pub fn judge(figure: Amount, links: [Link], values: Map<Source, Quantity>) -> Verdict {
  // A vanished source is always reported, even if it's one of many.
  claim (result.status is :vanished) == any link in links { has_vanished(link, values) }

  // A figure is stale if, and only if, no source that it may have gives it any longer.
  claim if result.status is not :vanished {
    (result.status is :stale)
      == (links.size > 0 and every link in links { not gives(link, values, figure) })
  }

  // Nobody is left believing a figure that one of its sources contradicts, or warned for nothing.
  claim result.status.is_outdated == any link in links { not gives(link, values, figure) }

  // The figure to write instead is the source's, rounded the same way.
  claim result.readings.size == links.size
  claim every at, reading in result.readings {
    if reading is some(shown) {
      gives(links[at], values, shown)
    } else {
      has_vanished(links[at], values)
    }
  }

  claim result.is_uncertain == (links.size > 1)

  readings = links.map(link => link.read(values))
  status: Status = if links.is_empty() {
    :unlinked
  } else if readings.any(reading => reading is none) {
    :vanished
  } else if links.all(link => link.agrees(values, figure)) {
    :current
  } else if links.any(link => link.agrees(values, figure)) {
    :maybe_stale
  } else {
    :stale
  }

  Verdict { status, is_uncertain: links.size > 1, readings }
}
