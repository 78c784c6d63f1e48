import copy


def load_trucks(stock, convoy):
    for depot in convoy["depots"]:
        stock[depot]["water"] -= 200
    convoy = None


stock = {"north": {"water": 900}, "south": {"water": 400}}
for convoy in [{"depots": ["north"]}, {"depots": ["north", "south"]}]:
    trial = copy.deepcopy(stock)
    load_trucks(trial, convoy)
