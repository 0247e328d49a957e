file.open = &Ouvrir…
file.save_as = &Enregistrer sous…
dim.angle = &Angle
