# One word on each line, with commas between its forms.
ᎣᏏᏲ, ᏏᏲ, osiyo  # hello
ᏩᏯ, ᎠᏂᏩᏯ, waya  # wolf, wolves
ᎩᏟ, gitli  # dog
