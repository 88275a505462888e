date,boat
2027-02-27,Northern Skua
2027-03-05,Sea Tern
