4136c7d9851cb326a41f4b3aefc45e28d68d3b85656155e0752df0223685160c8ccd3022e5e2a07b41169b4fdbd1a201
