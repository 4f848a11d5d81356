// A medal, in words and color.
import ./medals { Medal }

pub view MedalBadge(medal: Medal) { <b class="medal {medal.name}">{medal.label}</b> }
