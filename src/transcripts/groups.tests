// Splitting, reuniting, and characters who come and go.
import system { FakeDisk }
import ./helpers { replay }

with Fs, Disk, FileInfo, FileControl = FakeDisk.new()

test "each group has its own clock, and they reunite only when the clocks agree" {
  replay([], """
    > do party 5m light the way
    party spends 5m on "light the way", and is at 0:05.
    Next to play is party, at 0:05.
    > split Scouts Ann bo ann
    scouts splits off at 0:05: ann, bo.
    Next to play is party, at 0:05.
    > do party 10m rest
    party spends 10m on "rest", and is at 0:15.
    Next to play is scouts, at 0:05.
    > status
    party is at 0:15
      cy
    scouts is at 0:05
      ann
      bo
    Next to play is scouts, at 0:05.
    > join party scouts
    refused: scouts is 10m behind party, and groups reunite only at the same minute
    > join scouts party
    refused: scouts is 10m behind party, and groups reunite only at the same minute
    > do scouts 10m walk back
    scouts spends 10m on "walk back", and is at 0:15.
    Next to play is party, at 0:15.
    > join party scouts
    party joins scouts at 0:15.
    Next to play is scouts, at 0:15.
    """)
}

test "changes to the groups that make no sense are refused" {
  replay(["split scouts ann"], """
    > split scouts bo
    refused: the name scouts is taken
    > split rear ann bo
    refused: ann and bo are in different groups
    > split rear bo cy
    refused: someone has to stay in party
    > split rear bo zed
    refused: there's no character called zed
    > join party party
    refused: a group can't join itself
    > join party rear
    refused: there's no group called rear
    GM> add party di ann
    refused: the name ann is taken
    GM> remove di
    refused: there's no character called di
    """)
}

test "a group ends with its last member, unless it's the only one" {
  replay(["split scouts ann", "do party 1h wait", "remove bo"], """
    GM> remove ann
    ann leaves the story.
    Next to play is party, at 1:00.
    GM> remove cy
    cy leaves the story.
    Next to play is party, at 1:00.
    """)
}

test "a group that ends takes its held action and effects with it, and undo brings them back" {
  replay(["split scouts cy", "start cy 1h lamp", "event 0:10 bell", "do scouts 30m climb"], """
    GM> remove cy
    cy leaves the story.
    Next to play is party, at 0:00.
    GM> resume scouts
    refused: there's no group called scouts
    GM> undo
    Taken back: cy leaves the story.
    Next to play is party, at 0:00.
    GM> status
    party is at 0:00
      ann
      bo
    scouts is at 0:10, waiting for the others, with 20m of "climb" to go
      cy: lamp (50m left)
    Coming at 0:10: bell
    Next to play is party, at 0:00.
    """)
}
