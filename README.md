# Quorums Close to the Customer

An exporter's offices in Asia, Europe and the Americas edit the same deals as the working day moves.
Each deal has its own log and leader. An edit commits on a majority of the leader's region, which
takes about 3 ms there and 100 to 220 ms from abroad. A region that leads the recent edits by a
margin takes the deal over, which needs a majority in every region.

This program has the rules that each node follows, a simulated network, and a command that plays the
staff's day and prints each deal's history and the waiting times.

## Running it

Build it with `stet build`, which writes tmp/main.

    tmp/main                                # two deals, one day, with competing takeovers
    tmp/main --outage americas 10h 14h      # Europe can't take over while the Americas are cut off
    tmp/main --outage asia-1 2h 6h          # a leader fails, and is replaced
    tmp/main --summary --days 30 --edits 100               # the waiting times with takeovers
    tmp/main --summary --days 30 --edits 100 --margin 7    # and without: 7 is above the window
    tmp/main --loss 20 --duplicates 20 --nodes 5 --seed 9  # a bad network
    tmp/main --help

A history has a line for each edit, with the leader that committed it and how long its author
waited. Lines with a star are takeovers:

    1  08:04:44.918  asia-2            20  418.2 ms  americas prices it at $940 a tonne
    1  08:04:44.959  europe-2                        * tries a takeover, leading recent edits 5 to 1
    1  08:04:45.016  americas-2                      * tries a takeover, leading recent edits 5 to 1
    1  08:04:45.062  europe-2                        * gives way to americas-2
    1  08:04:45.224  americas-2                      * takes over after 208.0 ms, with 20 edits recovered
    1  08:27:09.268  americas-2        21   95.0 ms  europe allows 45 days to pay

Only memory limits a run's size. Each deal is simulated whole, at about 1 KB an edit, and a deal with
900,000 edits takes about 15 seconds.

## What's proved

These hold for any number of regions and nodes, however messages are lost, delayed, reordered or
repeated, and whenever nodes choose to act. They're about the replicas' code that the command runs,
and assume that no node forgets its state or forges a message. Most are in src/guarantees.stet.

- Each log position has one value. Any two nodes' histories agree, and a node's history only grows.
- From the moment a node wins a takeover, its log starts with every edit that any node has committed
  under an earlier leader. Only then can it add its own.
- A leader commits only on answers from a majority of its own region, and every committed edit stays
  in the logs of a majority of some region.
- Every leader but a deal's first was elected by a majority in every region. So none is elected
  without a vote from each region.
- No edit is in a log twice.
- The margin's test passes exactly when a region leads every other by the margin, and a node decides
  to try a takeover only when its own test passes. That it gives the test its own region and the
  right edits is only tested.

## What's only tested

- That anything gets done: that edits commit without the other regions, that takeovers finish, and
  that every edit gets in once the network works again.
- That a blocked takeover leaves the present leader working.
- That staff are told of a commit only after it happens.
- The simulated network and staff, the waiting times, the report and the options.

Indexes and arithmetic are checked as the program runs, and it isn't proved never to stop on one.

## Where things are in src/

| Part | Modules |
|-|-|
| A node's rules | `replica` keeps the log, `steward` routes edits and decides on takeovers, with `quorum`, `margin`, `edits` and `messages` |
| The simulation | `cluster`, `network`, `offices`, `workday`, `simulation` |
| The command | `main`, `report` |
| The proof, in reading order | `moves`, `past`, `safety`, `recording`, `guarantees` |
