// A reading as it was saved by the versions before there was lingering.
pub fn without_lingering(found: Reading) -> Reading {
  Reading { ..found, panels: found.panels.map(panel => Attention { ..panel, has_lingered: false }) }
}
