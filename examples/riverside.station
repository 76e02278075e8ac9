station Riverside
entrance Quay
platform Platform 1

sketch Main hall
sides west east
Street    : (Quay)==========<|
          :        #S1  ^E1  |A
Mezzanine :   ===============|=(Office)
          :        #S2       |
Tracks    :     =============+>==[G1 G2]==(Platform 1)

// The wide gate is the second one.
width G2 90cm
