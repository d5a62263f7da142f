// Save sound, which records the window's verses as a WAV file.
import browser
import worker
import ./audio/recording { record }
import ./player
import ./report { Report }
import ./studio

pub action download_sound() {
  skip if running

  (score, turns_a_minute) = (copy player.score, player.turns_a_minute)
  turns = if studio.verse_count == 1 {
    "one turn of the beam"
  } else {
    "{studio.verse_count} verses"
  }

  file = await worker.run(() => record(score, turns_a_minute))
    else return studio.tell(report.refused("The recording couldn't be made."))

  Files.download(File([Uint8Array(file)], "stained-glass.wav", type: "audio/wav"))
  studio.tell(Report { text: "Recorded {turns}." })
}
