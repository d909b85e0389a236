// Setting out round circles on still broth.
import math { pi, tau }
import ../physics/body { Body }
import ../physics/measure { radius_of }
import ../physics/neighbors { Disc }
import ../physics/plane { Vec, bowl_radius, heading, limited, origin }
import ../rules/films { Pair }
import ../rules/slick { Oil, Slick, oil_in }
import ../soup/promises { has_only_chopsticks }
import ../soup/soup { Soup }

// Even seven circles of 120 units are well apart on a ring of this radius.
const ring_radius = 210.0

// Circles with this much broth between them don't touch, so nothing drains their film.
const least_gap = 6.0

pub data Place { oil: Oil, at: Vec }

pub spec fn oil_at(places: [Place]) -> [Int] { places.map(place => Int(place.oil)) }

// Clockwise from the left, or in the middle if there's only one.
pub fn in_a_ring(circles: [Int]) -> List<Place> {
  claim oil_at(result) == circles

  List.filled_by(circles.size, i => Place {
    oil: Oil(circles[i]),
    at: if circles.size == 1 {
      origin
    } else {
      heading(pi + tau * F64(i) / F64(circles.size)) * ring_radius
    },
  })
}

pub fn places_in(slick: Slick) -> List<Place> {
  claim oil_at(result) == oil_in(slick.drops)

  slick.drops.map(drop => Place { oil: drop.oil, at: drop.body.center })
}

// Eases circles away from each other and from the wall, until there's room for all to be round. An
// order's oil covers under a tenth of the bowl, so that room is always there.
pub fn spread_out(take places: List<Place>) -> List<Place> {
  claim oil_at(result) == oil_at(old places)

  loop {
    for edit place in places {
      place.at = limited(place.at, bowl_radius - radius_of(place.oil) - least_gap / 2.0)
    }

    crowded = neighbors.overlapping(places.map(place => Disc {
      center: place.at,
      radius: radius_of(place.oil) + least_gap / 2.0,
    }))

    if crowded.is_empty() { return places }
    for (i, j) in crowded { push_apart(edit places, i, j) }
  }
}

// They go a little too far, so that the pushing comes to an end, and a little aslant, so that a row
// can't jam between two sides of the bowl.
fn push_apart(edit places: [Place], i: Size, j: Size) {
  apart = places[j].at - places[i].at
  overlap = radius_of(places[i].oil) + radius_of(places[j].oil) + least_gap + 1.0 - apart.length()
  if overlap <= 0.0 { return }
  way = apart.normalize() else heading(F64(j))
  push = (way + way.perpendicular() * 0.02) * (overlap / 2.0)
  places[i].at -= push
  places[j].at += push
}

pub fn still_bowl(places: [Place]) -> Soup {
  claim oil_in(result.slick.drops) == oil_at(places) and result.slick.poured == oil_at(places).sum()
  claim result.slick.as_poured == oil_at(places) and result.slick.moves == 0
  claim result.pieces.is_empty() and result.hands.size == 0 and result.cuts.is_empty()
  claim has_only_chopsticks(result)
  claim every pair: Pair { result.slick.films.loss(pair) == 0 }

  var soup = Soup.clear(0)
  for i, place in places {
    invariant oil_in(soup.slick.drops) == oil_at(places[..i])
    invariant soup.slick.moves == 0 and soup.slick.as_poured == oil_in(soup.slick.drops)

    if not soup.slick.pour(place.oil, Body.round(place.at, radius_of(place.oil))) {
      panic("an order fits in the bowl")
    }
  }

  soup
}
