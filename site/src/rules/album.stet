// The speeches that have been stopped so far, and the score that they add up to.
import ./round { Round }
import ./speeches { Speech }
import ./verdict { liters }

pub type Album { pub readonly pages: List<Round> = [] }
  // No speech is skipped or counted twice.
  claim every i in 0..@pages.size { Int(@pages[i].speech) == i }
  // Only a photographed try counts, since until then more water could reach the couple.
  claim every page in @pages { page.phase == :photographed }
  // Nothing counts unless the speaker was stopped and the couple stayed completely dry.
  claim every page in @pages {
    page.water.landed.couple == 0 and page.soaking.now >= page.speech.liters * 1000
  }

pub fn Album.new() -> Album { Album {} }

pub fn Album.next_speech(self) -> Speech? { Speech.all.get(@pages.size) }

// The try that counts for this speech, or none if it hasn't been stopped.
pub fn Album.best_try(self, speech: Speech) -> read Round? {
  claim (result is not none) == @pages.any(page => page.speech == speech)
  claim if result is some(page) { page.speech == speech }

  @pages.get(Int(speech))
}

pub fn Album.liters_for(self, speech: Speech) -> Int? {
  liters((try @best_try(speech)).verdict().scored_milliliters())
}

pub fn Album.total_liters(self) -> Int {
  claim result == @pages.sum(page => page.water.landed.speaker / 1000)

  @pages.sum(page => liters(page.verdict().scored_milliliters()))
}

// Keeps the best attempt at each speech.
pub fn Album.offer(edit self, attempt: Round) {
  proved require attempt.phase == :photographed

  // A win at the next speech is always kept, and trying again never loses anything.
  claim if attempt.outcome() == :silenced and Int(attempt.speech) == old @pages.size {
    @pages.size == old @pages.size + 1
  }

  claim @pages.size >= old @pages.size
  claim every i in 0..old @pages.size {
    @pages[i].water.landed.speaker >= (old @pages)[i].water.landed.speaker
  }

  // The best try counts, and it's the only page that can change.
  claim every i, page in @pages {
    if attempt.outcome() == :silenced and i == Int(attempt.speech) {
      page.water.landed.speaker
        == max(attempt.water.landed.speaker, (old @pages).get(i)?.water.landed.speaker else 0)
    } else {
      i < old @pages.size and identical(page, (old @pages)[i])
    }
  }

  if attempt.outcome() != :silenced { return }
  index = Int(attempt.speech)
  if index == @pages.size {
    @pages.push(attempt)
  } else if index < @pages.size
      and attempt.verdict().scored_milliliters() > @pages[index].verdict().scored_milliliters() {
    @pages[index] = attempt
  }
}
