station Harbour Road
entrance High Street
entrance Dock Lane
platform Platform 1
platform Platform 2

sketch Main hall
sides west east
Street    : (High Street)<+==============
          :               |A #S1  ^E1 vE2
          :               |   #   ^   v
Concourse :               |>==(Ticket hall)==[G1 G2]==(Paid area)==<+=={SUBWAY}
          :                                           #S2     ^E3   |B
Mezzanine :                          (Lost property)======    ^     |
          :                                             #S3   ^     |
Tracks    :                                    (Platform 1)========<|

sketch Dock side
sides south north
Quay      :                          ===(Dock Lane)
          :                          /R1
          :                         /
Concourse : {SUBWAY}(Foyer)<+==[G3]====
          :    #S4     ^E4  |C
          :     #      ^    |
Tracks    :   (Platform 2)==+>=

// Clear widths of the gates and the elevators' doors.
width G1 55cm
width G2 90cm
width G3 90cm
width A 110cm
width B 80cm
width C 110cm

slope R1 1:10
