expect Status.parse("Name:\tsh\n") is none
