Steel and aluminum are kinds of metal.

1. A bicycle (10) comprising:
   a frame (12) made of a metal;
   a front wheel rotatably mounted on the frame and having a diameter between 600 and 700 mm; and
   a rear wheel coupled to the frame.

2. The bicycle of claim 1, further comprising a brake engaging the rear wheel.

3. The bicycle of claim 1, wherein the frame is made of steel.

4. The bicycle of claim 2 or 3, wherein the brake is hydraulic.

5. The bicycle of claim 1, wherein the wheel has a hub.

6. The bicycle of claim 2, wherein the diameter of the front wheel is 26 to 28 inches.

7. The bicycle of any one of claims 1 to 3, wherein the frame is made of aluminum.

8. The bicycle of claim 2 or 3, wherein the frame is made of steel or aluminum.
