file.open = &Ouvrir…\tCtrl+O
file.save = &Enregistrer
file.save_as = &Enregistrer sous…
file.export = E&xporter
file.options = &Options de tracé

dim.scale = Échelle
dim.angle = &Angle
dim.ok = OK

common.help = &Aide
