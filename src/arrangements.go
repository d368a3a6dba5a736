// The Go side of arrangements.stet. stet adds its types and a main function to this package.
//
// There are three ways to count, which all give the same tallies. Count takes the first that suits.
//
//  1. countEvenlySpaced is for ranks with no ties. A product formula gives their counts, so even a
//     very long baseline is quick.
//  2. countByHalves is for a few groups of ties whose ranks are far apart, as from a coarse clock.
//     Those reach few of the totals in their range, and it only keeps the ones that are reached.
//  3. countByRows is for all the rest. It keeps room for every total in the range, and adds whole
//     runs of counts at once. That's quickest when most totals are reached, and wastes a great deal
//     of memory when they aren't.
package main

import (
	"context"
	"maps"
	"math/big"
	"math/bits"
	"slices"
)

// Count picks the way of counting that suits the ranks.
func Count(ctx context.Context, ranks []Int, chosen Int) []Tally {
	ranks = slices.Sorted(slices.Values(ranks))
	groups := groupTies(ranks, chosen)
	step, span := commonStep(ranks), 0
	if len(ranks) > 0 {
		span = (ranks[len(ranks)-1] - ranks[0]) / step
	}

	switch {
	case len(groups) == len(ranks) && span == len(ranks)-1:
		return countEvenlySpaced(ctx, ranks, step, chosen)
	case span > narrowSpan && hasFewPatterns(groups, chosen, chosen*(len(ranks)-chosen)):
		return countByHalves(ctx, groups, chosen)
	default:
		return countByRows(ctx, ranks, groups, step, chosen)
	}
}

// If the ranks span no more steps than this, rows have few empty slots, and are quicker than halves.
const narrowSpan = 16

// Two different timings in each file make at most this many groups. For so few, even rows take a
// step for each pattern, so halves are no worse however many patterns there are.
const fewGroups = 4

// hasFewPatterns says whether halves have little enough to do. A pattern says how many samples are
// chosen from each group. With more than fewGroups, patterns are few if they don't outnumber the
// pairs of timings, which finding the shift has to sort anyway.
func hasFewPatterns(groups []group, chosen, pairs Int) bool {
	return len(groups) <= fewGroups || maxPatterns(groups, chosen) <= float64(pairs)
}

// maxPatterns returns a limit on the number of patterns, as a float since it can be huge. Each group
// gives from none to all of its samples, but no more than are chosen. The largest is left out, since
// it has to give whatever the others don't.
func maxPatterns(groups []group, chosen Int) float64 {
	largest := 0
	for at, group := range groups {
		if group.size > groups[largest].size {
			largest = at
		}
	}

	patterns := 1.0
	for at, group := range groups {
		if at != largest {
			patterns *= float64(min(group.size, chosen) + 1)
		}
	}
	return patterns
}

// commonStep returns the largest number that divides every gap between the sorted ranks.
func commonStep(ranks []Int) Int {
	step := 0
	for _, rank := range ranks {
		for gap := rank - ranks[0]; gap != 0; {
			step, gap = gap, step%gap
		}
	}
	return max(step, 1)
}

// A group is all the samples that share a rank. ways[k] is the number of ways to choose k of them.
type group struct {
	rank, size Int
	ways       []*big.Int
}

// groupTies takes sorted ranks.
func groupTies(ranks []Int, chosen Int) []group {
	var groups []group
	for len(ranks) > 0 {
		size, _ := slices.BinarySearch(ranks, ranks[0]+1)
		groups = append(groups, group{ranks[0], size, binomials(size, min(size, chosen))})
		ranks = ranks[size:]
	}
	return groups
}

// binomials returns the number of ways to choose 0, 1 and so on up to limit of n things.
func binomials(n, limit int) []*big.Int {
	ways := []*big.Int{big.NewInt(1)}
	for k := 1; k <= limit; k++ {
		next := new(big.Int).Mul(ways[k-1], big.NewInt(int64(n-k+1)))
		ways = append(ways, next.Quo(next, big.NewInt(int64(k))))
	}
	return ways
}

// countEvenlySpaced is for ranks that are each a step above the last, as those of untied timings are.
// Its counts are the coefficients of a polynomial in q, the Gaussian binomial: the product of
// (1 - q^(others+size)) / (1 - q^size) for each size from 1 to chosen.
func countEvenlySpaced(ctx context.Context, ranks []Int, step, chosen Int) []Tally {
	others := len(ranks) - chosen
	counts := make([]big.Int, chosen*others+1)
	counts[0].SetInt64(1)
	lowest := 0
	for size := 1; size <= chosen; size++ {
		if ctx.Err() != nil {
			return nil // The caller has gone, and won't see this.
		}
		lowest += ranks[size-1]

		// Each division is exact, and leaves a polynomial of this degree.
		degree := size * others
		for at := degree; at >= others+size; at-- {
			counts[at].Sub(&counts[at], &counts[at-others-size])
		}
		for at := size; at <= degree; at++ {
			counts[at].Add(&counts[at], &counts[at-size])
		}
	}

	tallies := make([]Tally, len(counts))
	for at := range counts {
		tallies[at] = Tally{Total: lowest + at*step, Count: &counts[at]}
	}
	return tallies
}

// countByHalves joins each choice from one half of the groups with each from the other. It takes a
// step for each pattern at most, and unlike rows, keeps no room for totals that none reaches.
func countByHalves(ctx context.Context, groups []group, chosen Int) []Tally {
	if chosen == 0 {
		return []Tally{{Total: 0, Count: big.NewInt(1)}}
	}
	if len(groups) == 1 {
		return []Tally{{Total: chosen * groups[0].rank, Count: groups[0].ways[chosen]}}
	}

	low, high := groups[:len(groups)/2], groups[len(groups)/2:]
	counts := map[Int]*big.Int{}
	var product big.Int
	for size := max(chosen-sizeOf(high), 0); size <= min(chosen, sizeOf(low)); size++ {
		if ctx.Err() != nil {
			return nil // The caller has gone, and won't see this.
		}
		rests := countByHalves(ctx, high, chosen-size)
		for _, first := range countByHalves(ctx, low, size) {
			for _, rest := range rests {
				count := counts[first.Total+rest.Total]
				if count == nil {
					count = new(big.Int)
					counts[first.Total+rest.Total] = count
				}
				count.Add(count, product.Mul(first.Count, rest.Count))
			}
		}
	}

	var tallies []Tally
	for _, total := range slices.Sorted(maps.Keys(counts)) {
		tallies = append(tallies, Tally{Total: total, Count: counts[total]})
	}
	return tallies
}

func sizeOf(groups []group) (size Int) {
	for _, group := range groups {
		size += group.size
	}
	return size
}

// countByRows goes through the groups of tied ranks from the lowest up. After each group, rows[size]
// has the counts of the ways to choose that many of the samples so far.
func countByRows(ctx context.Context, ranks []Int, groups []group, step, chosen Int) []Tally {
	// The first slot of rows[size] is for the total lowest[size], and the slots are step apart.
	lowest := make([]Int, chosen+1)
	for size := 1; size <= chosen; size++ {
		lowest[size] = lowest[size-1] + ranks[size-1]
	}

	all := new(big.Int).Binomial(int64(len(ranks)), int64(chosen))
	adder := adder{slotWords: (all.BitLen() + bits.UintSize - 1) / bits.UintSize}
	rows := make([]row, chosen+1)
	rows[0] = make(row, adder.slotWords)
	rows[0][0] = 1

	// Each row gets all the room that it will need, since moving rows as they grow costs more than
	// the counting. Its highest total leaves out every sample that the other side can take.
	for size, highest := 1, 0; size <= chosen; size++ {
		highest += ranks[len(ranks)-chosen+size-1]
		rows[size] = make(row, 0, ((highest-lowest[size])/step+1)*adder.slotWords)
	}

	end := 0
	for _, group := range groups {
		if ctx.Err() != nil {
			return nil // The caller has gone, and won't see this.
		}
		start := end
		end += group.size

		// A smaller choice can't be completed from the samples that remain. Leaving those out is
		// also what keeps each count within its slot.
		smallest := max(chosen-(len(ranks)-end), 0)

		// Going down means that each row is read before this group is added to it.
		for size := min(chosen, end); size >= smallest; size-- {
			for taken := max(size-start, 1); taken <= min(size, group.size); taken++ {
				rest := size - taken
				firstSlot := (lowest[rest] + taken*group.rank - lowest[size]) / step
				rows[size] = adder.add(rows[size], firstSlot, rows[rest], group.ways[taken])
			}
		}
		clear(rows[:smallest])
	}

	var tallies []Tally
	for at := 0; at < len(rows[chosen]); at += adder.slotWords {
		count := new(big.Int).SetBits(rows[chosen][at : at+adder.slotWords])
		if count.Sign() != 0 {
			total := lowest[chosen] + at/adder.slotWords*step
			tallies = append(tallies, Tally{Total: total, Count: count})
		}
	}
	return tallies
}

// A row holds the counts of consecutive totals, each in a slot of the same number of words. A slot
// has room for the number of all arrangements, so nothing carries from one into the next, and one
// addition of big numbers adds a whole run of counts.
type row []big.Word

// Short runs stay in the processor's cache between being multiplied, added and stored.
const slotsPerRun = 256

// An adder adds rows together, and reuses its scratch numbers.
type adder struct {
	slotWords    int
	product, sum big.Int
}

// add returns target with factor times source added to it, starting at the slot firstSlot.
func (a *adder) add(target row, firstSlot int, source row, factor *big.Int) row {
	at := firstSlot * a.slotWords
	target = target[:max(len(target), at+len(source))]

	isOne := factor.BitLen() == 1
	var addend, existing big.Int
	for start := 0; start < len(source); start += slotsPerRun * a.slotWords {
		end := min(start+slotsPerRun*a.slotWords, len(source))
		term := addend.SetBits(source[start:end])
		if !isOne {
			term = a.product.Mul(term, factor)
		}

		// The sum has at least as many words as what it replaces, so nothing stale is left.
		window := target[at+start : at+end]
		copy(window, a.sum.Add(existing.SetBits(window), term).Bits())
	}
	return target
}
