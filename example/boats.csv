date,boat
2027-03-01,Northern Skua
2027-03-05,Sea Tern
