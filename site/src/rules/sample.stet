// A made-up dance to try the page with.
import ./evening { Evening }
import ./night { at }
import ./planner
import ./program { ActId }
import ./sponsors { Gift, Sponsor }
import ./words { Words }

// It's under way, with two cards read and one family about to leave.
pub fn dance() -> Evening {
  var sample = Evening()
  sample.name_association("Club San Miguel")
  _ = sample.add_act(Words("Los himnos", "The anthems"), 10)
  dancers = sample.add_act(Words("El ballet folklórico", "The folk dancers"), 25)
  dinner = sample.add_act(Words("La cena con mariachi", "Dinner and mariachi"), 50)
  crowning = sample.add_act(Words("La coronación de la reina", "The queen's coronation"), 30)
  raffle = sample.add_act(Words("La gran rifa", "The grand raffle"), 20)
  band = sample.add_act(Words("El baile con la banda", "Dancing with the band"), 120)

  padrinos = [
    here("Familia Ortega Luna", gift("el salón", "the hall", none)),
    here("Maestra Xóchitl Ibarra", gift("los trajes", "the costumes", dancers)),
    here("Don Chuy y doña Lupe", gift("la birria", "the birria", dinner)),
    here("Carnicería El Torito", gift("la birria", "the birria", dinner)),
    expected("Los hermanos Bañuelos", gift("el mariachi", "the mariachi", dinner)),
    here("Florería Azucena", gift("las flores", "the flowers", crowning)),
    expected("Familia de la Torre", gift("las flores", "the flowers", crowning)),
    Sponsor { name: none, gifts: [gift("la corona", "the crown", crowning)] },
    here("Kevin & Itzel O'Brien", gift("los premios", "the prizes", raffle)),
    here("Familia Núñez Peña", gift("la banda", "the band", band)),
    expected("Taller Argüelles", gift("la banda", "the band", band)),
    here("Panadería La Espiga", gift("el pan dulce", "the sweet bread", none)),
    expected("Dr. Efraín Quiñones", gift("las bebidas", "the drinks", none)),
    here("Las primas Robles", gift("los adornos", "the decorations", none)),
    expected("Familia Villagrana", gift("las banderas", "the flags", dancers)),
  ]

  for padrino in padrinos { enroll(edit sample, padrino) }

  for reading in planner.forecast(sample, sample.program.starts_at)[..2] {
    _ = sample.record(reading.card, reading.at)
  }

  dona_cuca = here("Doña Cuca Saldívar", gift("la banda", "the band", band))
  enroll(edit sample, Sponsor { ..dona_cuca, leaves_at: at(19, 45) })
  sample
}

fn enroll(edit sample: Evening, padrino: Sponsor) {
  _ = sample.add_sponsor(padrino) catch _ { panic("the sample's last card hasn't been read") }
}

fn gift(spanish: Str, english: Str, act: ActId?) -> Gift {
  Gift { what: Words(spanish, english), act }
}

fn expected(name: Str, given: Gift) -> Sponsor { Sponsor { name, gifts: [given] } }
fn here(name: Str, given: Gift) -> Sponsor { Sponsor { name, gifts: [given], presence: :here } }
