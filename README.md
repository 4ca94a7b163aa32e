# Did the Family Hear

Rebuilds each school bulletin's path through texts, emails and calls, to show which households were
reached, when and with which version.
