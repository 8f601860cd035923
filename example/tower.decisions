# What has been settled so far.
town = Millbrook
coating = zinc
interior = no
color = sky blue
