// The ids of the sample's padrinos and acts, for the tests that look at what's saved.
import ./rules/program { ActId }
import ./rules/sample
import ./rules/sponsors { SponsorId }

pub const ortega_luna = sponsor_called("Familia Ortega Luna")
pub const teacher = sponsor_called("Maestra Xóchitl Ibarra")
pub const butcher = sponsor_called("Carnicería El Torito")
pub const de_la_torre = sponsor_called("Familia de la Torre")
pub const garage = sponsor_called("Taller Argüelles")
pub const dona_cuca = sponsor_called("Doña Cuca Saldívar")

pub const raffle = act_called("The grand raffle")

fn sponsor_called(name: Str) -> SponsorId {
  sponsors = sample.dance().sponsors
  sponsors.keys().first_where(id => sponsors[id].name == name)
    else panic("{name} isn't in the sample")
}

fn act_called(title: Str) -> ActId {
  sample.dance().program.acts.first_where(act => act.title.english == title)?.id
    else panic("{title} isn't in the sample")
}
