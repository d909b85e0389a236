// Parts a drop in two at a neck.
import ../physics/fission { Parting }
import ../physics/measure { radius_of }
import ../rules/slick { Slick, in_view, keeps_every_drop, most_drops }
import ./splash { Splash }

// What any number of partings leave as it was. Each new drop has full films.
pub spec fn has_only_parted(before: Slick, after: Slick) -> Bool {
  after.poured == before.poured
    and identical(after.films, before.films)
    and identical(after.as_poured, before.as_poured)
    and keeps_every_drop(before.drops, after.drops)
    and in_view(after.drops) - after.swelling == in_view(before.drops) - before.swelling
    and every i in before.drops.size..after.drops.size {
      after.films.are_full_around(after.drops[i].id)
    }
}

pub fn part_if_thin(edit slick: Slick, at: Int) -> Splash? {
  claim has_only_parted(old slick, slick)

  neck = try fission.find_neck(slick.drops[at].body.nodes, slick.drops[at].oil)
  divide(edit slick, at, try neck.part(slick.drops[at].body.nodes, slick.drops[at].oil))
}

pub fn divide(edit slick: Slick, at: Int, take parting: Parting) -> Splash? {
  require 0 <= at < slick.drops.size
  spec keeps_area = old slick.may_cover(at, parting.rest.area + parting.piece.area)
  claim slick.drops.size == min(old slick.drops.size + Int(keeps_area), 500)

  if slick.drops.size >= most_drops { return none }
  if not slick.may_cover(at, parting.rest.area + parting.piece.area) { return none }
  slick.divide(at, parting.share, parting.rest, parting.piece)
  Splash {
    cause: :parted(slick.drops[at].id, slick.drops[slick.drops.size - 1].id),
    at: parting.at,
    radius: radius_of(parting.share),
  }
}
