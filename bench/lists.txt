Instructions without whole rows and with them, by test/speed.py --record
 796071912  794538488  an enlarged photo
  39803555   39726856  a shrunk photo
