# Made up. Two visits to the north girder, and one to the hanger.
location: north girder
  record: may.txt
  record: june.txt
    skip: 5 to 7
location: hanger
  record: ../records/hanger.txt
