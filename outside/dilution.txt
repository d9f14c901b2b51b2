vial 1: 800 uL of dye in 800 uL of water  ################################
vial 2: 400 uL of dye in 1200 uL of water  ################
vial 3: 200 uL of dye in 1400 uL of water  ########
vial 4: 100 uL of dye in 1500 uL of water  ####
vial 5: 50 uL of dye in 1550 uL of water  ##
vial 6: 25 uL of dye in 1575 uL of water  #
