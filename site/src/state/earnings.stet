// Collecting a request's fee, and telling the player what came of their pledge.
import widgets/toasts
import ../rules/game { Performance }
import ../rules/offers { offer_for }
import ../rules/wedding { Wedding }
import ./saved

pub data Payment { coins: Int, is_first_whole: Bool, wedding_news: Text? }

fn news_of(grand: Wedding, is_won: Bool) -> Text {
  name = saved.people[grand.person].name
  if not is_won {
    return "Your pledge of {grand.pledge()} for {name}'s grand wedding is lost."
  }

  "You win {name}'s purse of {grand.purse().with_commas()}, and your pledge of {grand.pledge()} back!"
}

// This is none if another tab has rung that day meanwhile, and so has had the fee.
pub fn collect(performance: Performance) -> Payment? {
  Performance { request, ringing, .. } = performance
  offer = offer_for(saved.game, request, saved.people[request.person], ringing)
  news = saved.game.todays_wedding().map(grand => news_of(grand, is_won: offer.prize > 0))
  saved.settle(performance) catch _ { return none }

  // The sky has the news too, but Keep ringing or the last lamp would clear it before it was read.
  if news is some(text) {
    toasts.show(text, kind: if offer.prize > 0 { :success } else { :warning }, duration: 10s)
  }

  Payment { coins: offer.total(), is_first_whole: offer.would_delight, wedding_news: news }
}
