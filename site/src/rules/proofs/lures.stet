// Why a survey that tries a spot every 10 units misses nobody whom there's room to lure.
part of lures

proof fn overlooks_nobody(survey: Survey, village: Village, seekers: List<Villager>) {
  require survey.covers(village)
  claim if can_lure(village, seekers) { survey.spots.has(seekers) }

  prove every corner: Spot { is_square_noted(survey, village, seekers, corner) } by {
    every_square_is_surveyed(survey, village, seekers, corner)
  }
}

spec fn is_square_noted(
  survey: Survey,
  village: Village,
  seekers: List<Villager>,
  corner: Spot,
) -> Bool {
  if not seekers.is_empty() and is_room_for(village, seekers, corner) {
    survey.spots.get(seekers) is some(noted) and any spot in noted { is_in_square(spot, corner) }
  }
}

proof fn every_square_is_surveyed(
  survey: Survey,
  village: Village,
  seekers: List<Villager>,
  corner: Spot,
) {
  require survey.covers(village)
  claim is_square_noted(survey, village, seekers, corner)

  if seekers.is_empty() or not is_room_for(village, seekers, corner) { return }

  // Wherever the square lies, the survey tried one of its spots.
  spot = surveyed_spot_in(corner)
  prove is_surveyed(spot) and is_in_square(spot, corner) and who_can_see(village, spot) == seekers
}

spec fn surveyed_spot_in(corner: Spot) -> Spot {
  Spot { x: (corner.x + 9) / stride * stride, y: (corner.y + 9) / stride * stride }
}
